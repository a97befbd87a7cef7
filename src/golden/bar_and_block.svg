<svg xmlns="http://www.w3.org/2000/svg" width="160mm" height="50mm" viewBox="0 0 160 50">
<g id="pieces">
<text x="10" y="11.66" font-size="5" font-family="sans-serif" text-anchor="middle" fill="#0000ff">A</text>
<text x="30" y="11.66" font-size="5" font-family="sans-serif" text-anchor="middle" fill="#0000ff">B</text>
<line x1="25" y1="5" x2="25" y2="15" stroke="#ff0000" stroke-width="0.01" fill="none"/>
<line x1="5" y1="5" x2="45" y2="5" stroke="#ff0000" stroke-width="0.01" fill="none"/>
<line x1="5" y1="15" x2="45" y2="15" stroke="#ff0000" stroke-width="0.01" fill="none"/>
<line x1="5" y1="5" x2="5" y2="15" stroke="#ff0000" stroke-width="0.01" fill="none"/>
<line x1="45" y1="5" x2="45" y2="15" stroke="#ff0000" stroke-width="0.01" fill="none"/>
</g>
<g id="first-tray">
<line x1="59.8" y1="14.8" x2="100.2" y2="14.8" stroke="#ff0000" stroke-width="0.01" fill="none"/>
<line x1="59.8" y1="25.2" x2="100.2" y2="25.2" stroke="#ff0000" stroke-width="0.01" fill="none"/>
<line x1="59.8" y1="14.8" x2="59.8" y2="25.2" stroke="#ff0000" stroke-width="0.01" fill="none"/>
<line x1="100.2" y1="14.8" x2="100.2" y2="25.2" stroke="#ff0000" stroke-width="0.01" fill="none"/>
<line x1="50" y1="5" x2="110" y2="5" stroke="#ff0000" stroke-width="0.01" fill="none"/>
<line x1="50" y1="35" x2="110" y2="35" stroke="#ff0000" stroke-width="0.01" fill="none"/>
<line x1="50" y1="5" x2="50" y2="35" stroke="#ff0000" stroke-width="0.01" fill="none"/>
<line x1="110" y1="5" x2="110" y2="35" stroke="#ff0000" stroke-width="0.01" fill="none"/>
</g>
<g id="second-tray">
<line x1="124.8" y1="14.8" x2="145.2" y2="14.8" stroke="#ff0000" stroke-width="0.01" fill="none"/>
<line x1="124.8" y1="35.2" x2="145.2" y2="35.2" stroke="#ff0000" stroke-width="0.01" fill="none"/>
<line x1="124.8" y1="14.8" x2="124.8" y2="35.2" stroke="#ff0000" stroke-width="0.01" fill="none"/>
<line x1="145.2" y1="14.8" x2="145.2" y2="35.2" stroke="#ff0000" stroke-width="0.01" fill="none"/>
<line x1="115" y1="5" x2="155" y2="5" stroke="#ff0000" stroke-width="0.01" fill="none"/>
<line x1="115" y1="45" x2="155" y2="45" stroke="#ff0000" stroke-width="0.01" fill="none"/>
<line x1="115" y1="5" x2="115" y2="45" stroke="#ff0000" stroke-width="0.01" fill="none"/>
<line x1="155" y1="5" x2="155" y2="45" stroke="#ff0000" stroke-width="0.01" fill="none"/>
</g>
</svg>
