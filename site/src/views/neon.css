.neon {
  fill: none;
  stroke: currentColor;
  stroke-linecap: round;
  stroke-linejoin: round;
}

.haze { stroke-width: calc(0.8px * var(--bore, 1)); opacity: 0.12; }
.glow { stroke-width: calc(0.48px * var(--bore, 1)); opacity: 0.28; }
.glass { stroke-width: calc(0.26px * var(--bore, 1)); }
.core { stroke-width: calc(0.1px * var(--bore, 1)); stroke: #fff; opacity: 0.9; }

.broad .haze { stroke-width: 1.9px; }
.broad .glow { stroke-width: 1.48px; }
.broad .glass { stroke-width: 1.2px; }
.broad .core { stroke-width: 0.46px; }

/* Letters are drawn large and scaled down, so their tubes start out thicker. */
.word { --bore: 3; }
