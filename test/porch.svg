<svg xmlns="http://www.w3.org/2000/svg" width="297.00mm" height="210.00mm" viewBox="0 0 297.00 210.00" font-family="Helvetica, Arial, sans-serif" stroke-linecap="round">
<rect width="297.00" height="210.00" fill="#fff"/>
<g id="faces">
<path d="M143.74 74.04L110.77 69.53L112.38 112.47L144.00 128.79ZM124.31 36.63L110.77 69.53L125.12 71.50ZM124.31 36.63L125.12 71.50L143.74 74.04ZM124.31 36.63L124.31 36.63L124.31 36.63L125.12 71.50L125.12 71.50ZM170.20 112.47L158.60 108.51L158.42 125.30L169.80 130.39ZM183.28 126.76L170.00 121.51L169.80 130.39L182.93 136.27Z" fill="#e2e9f0"/>
<path d="M195.93 115.33L197.56 115.84L204.72 114.10L207.31 69.98L198.15 70.57ZM196.34 107.07L198.15 70.57L143.74 74.04L143.83 92.98ZM168.25 106.72L184.12 103.79L143.83 92.98L143.86 99.14ZM168.25 106.72L168.25 106.72L184.12 103.79L184.12 103.79ZM168.25 106.72L143.86 99.14L143.92 111.22ZM158.51 116.98L158.60 108.51L143.92 111.22L143.96 120.09ZM158.51 116.98L158.51 116.98L158.60 108.51L158.60 108.51ZM158.60 108.51L168.25 106.72L168.25 106.72L158.60 108.51ZM158.42 125.30L158.51 116.98L143.96 120.09L144.00 128.79ZM158.42 125.30L158.42 125.30L158.51 116.98L158.51 116.98ZM182.93 136.27L209.18 128.27L209.73 119.62L183.28 126.76ZM170.00 121.51L195.93 115.33L196.34 107.07L170.20 112.47Z" fill="#eff3f7"/>
<path d="M143.74 74.04L143.74 74.04L110.77 69.53L110.77 69.53ZM143.74 74.04L143.74 74.04L207.31 69.98L207.31 69.98ZM183.28 126.76L209.73 119.62L195.93 115.33L170.00 121.51ZM170.20 112.47L196.34 107.07L184.12 103.79L158.60 108.51Z" fill="#f7f9fb"/>
<path d="M143.74 74.04L207.31 69.98L186.46 39.99L124.31 36.63Z" fill="#f3ece2"/>
</g>
<g id="floor">
<path d="M15.00 112.24L111.89 99.40M206.32 86.88L282.00 76.85M15.00 84.76L111.09 78.07M207.22 71.38L282.00 66.17M15.00 74.97L110.81 70.45M204.56 66.02L240.88 64.31M15.00 69.95L83.45 67.51M15.00 94.22L111.37 85.42M206.91 76.70L282.00 69.85M15.00 72.11L111.32 68.20M203.46 64.45L282.00 61.26M15.00 65.78L108.58 63.33M282.00 119.60L205.44 101.90M111.17 80.10L15.00 57.86M282.00 85.36L206.89 77.11M111.95 66.68L55.67 60.49M282.00 74.69L206.81 69.27M282.00 69.48L233.31 66.87M282.00 96.39L206.42 85.13M110.83 70.89L15.10 56.63M282.00 71.71L205.22 66.99M114.13 61.39L88.64 59.82M282.00 65.29L223.31 63.01" stroke="#a9c7de" stroke-width="0.13"/>
<path d="M15.00 78.93L110.92 73.53M206.05 68.18L282.00 63.91M15.00 64.05L113.93 61.85M200.32 59.94L213.50 59.65M15.00 68.26L112.58 65.15M201.97 62.31L282.00 59.76M15.00 59.44L18.07 59.40M282.00 78.92L207.16 72.40M112.97 64.21L22.04 56.29M282.00 63.58L201.02 60.93M282.00 67.77L203.16 64.02M114.77 59.82L36.96 56.12" stroke="#8bb1d0" stroke-width="0.18"/>
<path d="M15.00 61.80L114.66 60.10M199.43 58.66L282.00 57.25M15.00 58.21L115.80 57.32M198.00 56.60L263.59 56.02M15.00 56.32L89.09 55.99M15.00 160.00L158.42 125.30M197.56 115.84L282.00 95.41M282.00 61.39L199.91 59.34M115.83 57.25L67.36 56.04M282.00 57.96L198.21 56.89M282.00 56.18L250.63 55.98M247.05 182.00L15.00 62.19" stroke="#749fc2" stroke-width="0.24"/>
</g>
<g id="walls">
</g>
<g id="edges">
<path d="M144.00 128.79L158.42 125.30M197.56 115.84L204.72 114.10M143.74 74.04L207.31 69.98M143.74 74.04L207.31 69.98M124.31 36.63L186.46 39.99M182.93 136.27L209.18 128.27M183.28 126.76L209.73 119.62M170.00 121.51L195.93 115.33M170.20 112.47L196.34 107.07M158.60 108.51L184.12 103.79" stroke="#c4553f" stroke-width="0.32"/>
<path d="M144.00 128.79L112.38 112.47M143.74 74.04L110.77 69.53M143.74 74.04L110.77 69.53M183.28 126.76L170.00 121.51M209.73 119.62L195.93 115.33M170.20 112.47L158.60 108.51M196.34 107.07L184.12 103.79M182.93 136.27L158.42 125.30" stroke="#3c8c5a" stroke-width="0.32"/>
<path d="M144.00 128.79L143.74 74.04M112.38 112.47L110.77 69.53M204.72 114.10L207.31 69.98M182.93 136.27L183.28 126.76M209.18 128.27L209.73 119.62M170.00 121.51L170.20 112.47M195.93 115.33L196.34 107.07M158.42 125.30L158.60 108.51" stroke="#3e68ad" stroke-width="0.32"/>
<path d="M143.74 74.04L124.31 36.63M207.31 69.98L186.46 39.99" stroke="#8e5bb5" stroke-width="0.32"/>
<path d="M124.31 36.63L110.77 69.53" stroke="#1f9a9a" stroke-width="0.32"/>
<path d="M183.28 126.76L170.20 112.47M209.73 119.62L196.34 107.07" stroke="#a0742c" stroke-width="0.32" stroke-dasharray="2 1.2"/>
</g>
<g id="figures">
</g>
<path id="horizon" d="M15.00 54.36L282.00 54.36" stroke="#e08a1e" stroke-width="0.3" stroke-dasharray="5 1.2 0.4 1.2"/>
<rect id="frame" x="15.00" y="15.00" width="267.00" height="167.00" fill="none" stroke="#3c4654" stroke-width="0.3"/>
<g id="vanishing-points">
<g class="tick"><path d="M282.00 96.76L284.91 96.03" stroke="#c4553f" stroke-width="0.3"/><text x="287.51" y="96.98" font-size="2.6" text-anchor="middle" fill="#c4553f">1</text></g>
<g class="tick"><path d="M15.00 163.48L12.09 164.20" stroke="#c4553f" stroke-width="0.3"/><text x="9.49" y="165.15" font-size="2.6" text-anchor="middle" fill="#c4553f">1</text></g>
<g class="tick"><path d="M282.00 58.88L285.00 58.80" stroke="#c4553f" stroke-width="0.3"/><text x="287.60" y="59.75" font-size="2.6" text-anchor="middle" fill="#c4553f">2</text></g>
<g class="tick"><path d="M15.00 66.00L12.00 66.08" stroke="#c4553f" stroke-width="0.3"/><text x="9.40" y="67.03" font-size="2.6" text-anchor="middle" fill="#c4553f">2</text></g>
<g class="tick"><path d="M15.00 54.24L12.00 54.26" stroke="#3c8c5a" stroke-width="0.3"/><text x="9.40" y="55.21" font-size="2.6" text-anchor="middle" fill="#3c8c5a">3</text></g>
<g class="tick"><path d="M282.00 52.08L285.00 52.05" stroke="#3c8c5a" stroke-width="0.3"/><text x="287.60" y="53.00" font-size="2.6" text-anchor="middle" fill="#3c8c5a">3</text></g>
<g class="tick"><path d="M15.00 64.50L12.51 62.83" stroke="#3c8c5a" stroke-width="0.3"/><text x="9.91" y="63.78" font-size="2.6" text-anchor="middle" fill="#3c8c5a">4</text></g>
<g class="tick"><path d="M190.70 182.00L193.19 183.67" stroke="#3c8c5a" stroke-width="0.3"/><text x="193.19" y="186.32" font-size="2.6" text-anchor="middle" fill="#3c8c5a">4</text></g>
<g class="tick"><path d="M93.21 182.00L93.40 184.99" stroke="#3e68ad" stroke-width="0.3"/><text x="93.40" y="187.64" font-size="2.6" text-anchor="middle" fill="#3e68ad">5</text></g>
<g class="tick"><path d="M82.88 15.00L82.69 12.01" stroke="#3e68ad" stroke-width="0.3"/><text x="82.69" y="11.26" font-size="2.6" text-anchor="middle" fill="#3e68ad">5</text></g>
<g class="tick"><path d="M175.01 182.00L174.92 185.00" stroke="#3e68ad" stroke-width="0.3"/><text x="174.92" y="187.65" font-size="2.6" text-anchor="middle" fill="#3e68ad">6</text></g>
<g class="tick"><path d="M179.97 15.00L180.06 12.00" stroke="#3e68ad" stroke-width="0.3"/><text x="180.06" y="11.25" font-size="2.6" text-anchor="middle" fill="#3e68ad">6</text></g>
<g class="tick"><path d="M139.00 15.00L137.45 12.43" stroke="#8e5bb5" stroke-width="0.3"/><text x="137.45" y="11.68" font-size="2.6" text-anchor="middle" fill="#8e5bb5">7</text></g>
<g class="tick"><path d="M239.29 182.00L240.83 184.57" stroke="#8e5bb5" stroke-width="0.3"/><text x="240.83" y="187.22" font-size="2.6" text-anchor="middle" fill="#8e5bb5">7</text></g>
<g class="tick"><path d="M58.12 15.00L57.14 12.17" stroke="#8e5bb5" stroke-width="0.3"/><text x="57.14" y="11.42" font-size="2.6" text-anchor="middle" fill="#8e5bb5">8</text></g>
<g class="tick"><path d="M116.01 182.00L116.99 184.83" stroke="#8e5bb5" stroke-width="0.3"/><text x="116.99" y="187.48" font-size="2.6" text-anchor="middle" fill="#8e5bb5">8</text></g>
<g class="tick"><path d="M72.93 182.00L71.56 184.67" stroke="#1f9a9a" stroke-width="0.3"/><text x="71.56" y="187.32" font-size="2.6" text-anchor="middle" fill="#1f9a9a">9</text></g>
<g class="tick"><path d="M158.64 15.00L160.01 12.33" stroke="#1f9a9a" stroke-width="0.3"/><text x="160.01" y="11.58" font-size="2.6" text-anchor="middle" fill="#1f9a9a">9</text></g>
<g class="tick"><path d="M150.03 182.00L147.56 183.71" stroke="#1f9a9a" stroke-width="0.3"/><text x="147.56" y="186.36" font-size="2.6" text-anchor="middle" fill="#1f9a9a">10</text></g>
<g class="tick"><path d="M282.00 90.67L284.47 88.96" stroke="#1f9a9a" stroke-width="0.3"/><text x="287.07" y="89.91" font-size="2.6" text-anchor="middle" fill="#1f9a9a">10</text></g>
<g class="tick"><path d="M119.84 15.00L117.49 13.13" stroke="#a0742c" stroke-width="0.3"/><text x="117.49" y="12.38" font-size="2.6" text-anchor="middle" fill="#a0742c">11</text></g>
<g class="tick"><path d="M282.00 143.75L284.35 145.62" stroke="#a0742c" stroke-width="0.3"/><text x="286.95" y="146.57" font-size="2.6" text-anchor="middle" fill="#a0742c">11</text></g>
<g class="tick"><path d="M30.74 15.00L29.46 12.29" stroke="#a0742c" stroke-width="0.3"/><text x="29.46" y="11.54" font-size="2.6" text-anchor="middle" fill="#a0742c">12</text></g>
<g class="tick"><path d="M109.24 182.00L110.52 184.71" stroke="#a0742c" stroke-width="0.3"/><text x="110.52" y="187.36" font-size="2.6" text-anchor="middle" fill="#a0742c">12</text></g>
</g>
<g id="caption">
<text x="15.00" y="194.50" font-size="3.80"><tspan fill="#3c4654">Porch &amp; steps</tspan></text>
<text x="15.00" y="198.50" font-size="2.50"><tspan fill="#3c4654">Camera 4 m up at (-6, -9) · turn 35°, tilt -12°, roll 0° · 28 mm lens · grid 8 m, heavier every 32 m and 128 m</tspan></text>
<text x="15.00" y="202.00" font-size="2.50"><tspan fill="#c4553f">East–west: 31 cm off centre</tspan><tspan fill="#3c8c5a"> · North–south: 16 cm off centre</tspan><tspan fill="#3e68ad"> · Upright: 98 cm off centre</tspan><tspan fill="#8e5bb5"> · Up 45° toward 0°: 45 cm off centre</tspan><tspan fill="#1f9a9a"> · Up 45° toward 180°: 20 cm off centre</tspan><tspan fill="#a0742c"> · Up 26.565° toward 0°: 26 cm off centre</tspan></text>
<text x="15.00" y="205.50" font-size="2.50"><tspan fill="#3c4654">Edges share the colour of their vanishing point. To aim at one that&#39;s off the sheet, lay a ruler between two ticks with the same number.</tspan></text>
</g>
</svg>
