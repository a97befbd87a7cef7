<svg xmlns="http://www.w3.org/2000/svg" width="115mm" height="50mm" viewBox="0 0 115 50">
<g id="first-tray">
<text x="20" y="21.66" font-size="5" font-family="sans-serif" text-anchor="middle" fill="#0000ff">A</text>
<text x="40" y="21.66" font-size="5" font-family="sans-serif" text-anchor="middle" fill="#0000ff">B</text>
<line x1="35" y1="15" x2="35" y2="25" stroke="#ff0000" stroke-width="0.01" fill="none"/>
<line x1="15" y1="15" x2="55" y2="15" stroke="#ff0000" stroke-width="0.01" fill="none"/>
<line x1="15" y1="25" x2="55" y2="25" stroke="#ff0000" stroke-width="0.01" fill="none"/>
<line x1="15" y1="15" x2="15" y2="25" stroke="#ff0000" stroke-width="0.01" fill="none"/>
<line x1="55" y1="15" x2="55" y2="25" stroke="#ff0000" stroke-width="0.01" fill="none"/>
<line x1="14.8" y1="14.8" x2="55.2" y2="14.8" stroke="#ff0000" stroke-width="0.01" fill="none"/>
<line x1="14.8" y1="25.2" x2="55.2" y2="25.2" stroke="#ff0000" stroke-width="0.01" fill="none"/>
<line x1="14.8" y1="14.8" x2="14.8" y2="25.2" stroke="#ff0000" stroke-width="0.01" fill="none"/>
<line x1="55.2" y1="14.8" x2="55.2" y2="25.2" stroke="#ff0000" stroke-width="0.01" fill="none"/>
<line x1="5" y1="5" x2="65" y2="5" stroke="#ff0000" stroke-width="0.01" fill="none"/>
<line x1="5" y1="35" x2="65" y2="35" stroke="#ff0000" stroke-width="0.01" fill="none"/>
<line x1="5" y1="5" x2="5" y2="35" stroke="#ff0000" stroke-width="0.01" fill="none"/>
<line x1="65" y1="5" x2="65" y2="35" stroke="#ff0000" stroke-width="0.01" fill="none"/>
</g>
<g id="second-tray">
<line x1="79.8" y1="14.8" x2="100.2" y2="14.8" stroke="#ff0000" stroke-width="0.01" fill="none"/>
<line x1="79.8" y1="35.2" x2="100.2" y2="35.2" stroke="#ff0000" stroke-width="0.01" fill="none"/>
<line x1="79.8" y1="14.8" x2="79.8" y2="35.2" stroke="#ff0000" stroke-width="0.01" fill="none"/>
<line x1="100.2" y1="14.8" x2="100.2" y2="35.2" stroke="#ff0000" stroke-width="0.01" fill="none"/>
<line x1="70" y1="5" x2="110" y2="5" stroke="#ff0000" stroke-width="0.01" fill="none"/>
<line x1="70" y1="45" x2="110" y2="45" stroke="#ff0000" stroke-width="0.01" fill="none"/>
<line x1="70" y1="5" x2="70" y2="45" stroke="#ff0000" stroke-width="0.01" fill="none"/>
<line x1="110" y1="5" x2="110" y2="45" stroke="#ff0000" stroke-width="0.01" fill="none"/>
</g>
</svg>
