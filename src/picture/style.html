<style>
text { font: 14px system-ui, "Helvetica Neue", Arial, sans-serif; fill: #2b2f33 }
polyline { fill: none; stroke-linejoin: round }
.paper { fill: #fbfaf6 }
.title { font-size: 24px; font-weight: 700 }
.reason { font-size: 16px; font-weight: 600 }
.status { font-weight: 700; fill: #fff; text-anchor: middle }
.clear { fill: #237a45 }
.not-clear { fill: #c62f26 }
.verge { fill: #cfe0bd }
.road { fill: #f1ede4 }
.swept { fill: #f8d98c; stroke: #f8d98c; stroke-width: .6 }
.trespass { fill: #e5574b; stroke: #e5574b; stroke-width: .6 }
.middle { stroke: #857f72; stroke-width: 1.2; stroke-dasharray: 7 6 }
.line { stroke: #12395c; stroke-width: 2.2 }
.track { stroke-width: 1.4; opacity: .75 }
.edge { stroke: #3d4436; stroke-width: 2 }
.paws { stroke-width: 2.4; stroke-linecap: round; stroke-dasharray: .1 7; opacity: .55 }
.art *, .outline { vector-effect: non-scaling-stroke; stroke-linejoin: round; stroke-linecap: round }
.art { stroke: #20262b; stroke-width: 1 }
.outline { fill: #fff; fill-opacity: .25; stroke: currentColor; stroke-width: 1 }
.iron { fill: #20262b; stroke: #20262b; stroke-width: 2.2; vector-effect: non-scaling-stroke }
.spot { color: #8f2d86 }
.swing { color: #12395c }
.offense { color: #c62f26 }
.ghost { fill: currentColor; fill-opacity: .1; stroke: currentColor; stroke-width: 1.5; stroke-dasharray: 5 3 }
.ring, .measure { fill: none; stroke: currentColor; stroke-width: 3 }
.callout { fill: currentColor; stroke: currentColor; stroke-width: 1.2 }
.callout text { font-size: 13px; font-weight: 600; fill: #fff; stroke: none; text-anchor: middle }
.small, .legend text { font-size: 13px; fill: #555c63 }
.end { text-anchor: end }
.axis { fill: none; stroke: #555c63 }
.room { fill: #b4d6b0 }
.cursor { stroke: #12395c; stroke-width: 2 }
</style>
