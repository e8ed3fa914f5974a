<g class="legend" transform="translate(0 22)">
<rect class="obstacle" y="-11" width="26" height="14"/><text x="32">obstacle</text>
<rect class="trespass" x="140" y="-11" width="26" height="14"/><text x="172">over an obstacle</text>
</g>
