<style>
.obstacle { fill: #6f7a66; stroke: #6f7a66 }
.solid { fill: #fff; stroke: #fff }
#obstacles * { stroke-linejoin: round; stroke-linecap: round }
.name { font-size: 13px; font-weight: 600; text-anchor: middle; paint-order: stroke; stroke: #fbfaf6; stroke-width: 3; stroke-linejoin: round }
.tie { stroke: #2b2f33; stroke-width: .8 }
</style>
