.wall { fill: #1b1331; }
.mortar { fill: none; stroke: #0b0718; stroke-width: 0.1; opacity: 0.5; }
.pavement { fill: #0e0a1d; }
.puddle { fill: #262650; }
.glint { stroke: currentColor; stroke-width: 0.09; stroke-linecap: round; opacity: 0.7; }
.backing { fill: #0e0a1d; stroke: #382b55; stroke-width: 0.12; }

.corner { fill: #150f27; }
.lit-edge { stroke: currentColor; stroke-width: 0.1; opacity: 0.35; }
.lamp { fill: #ffe2a0; }
.lamplight { fill: #ffe2a0; opacity: 0.06; }
.ironwork { fill: none; stroke: #54447a; stroke-width: 0.16; stroke-linejoin: round; }
