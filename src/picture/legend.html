<g class="legend">
<rect class="swept" y="-11" width="26" height="14"/><text x="32">swept ground</text>
<rect class="trespass" x="140" y="-11" width="26" height="14"/><text x="172">over an edge</text>
<polyline class="track" stroke="#1f6fb2" points="280,-8 306,-8"/>
<polyline class="track" stroke="#2a8c74" points="280,0 306,0"/><text x="312">wheel tracks</text>
<polyline class="line" points="415,-4 441,-4"/><text x="447">leader's line</text>
<polyline class="middle" points="548,-4 581,-4"/><text x="587">middle of the road</text>
</g>
