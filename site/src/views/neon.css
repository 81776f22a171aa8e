.neon {
  fill: none;
  stroke: currentColor;
  stroke-linecap: round;
  stroke-linejoin: round;
}

.haze { stroke-width: 0.8; opacity: 0.12; }
.glow { stroke-width: 0.48; opacity: 0.28; }
.glass { stroke-width: 0.26; }
.core { stroke-width: 0.1; stroke: #fff; opacity: 0.9; }
