.board {
  overflow: visible;
  outline: none;
  pointer-events: none;
  touch-action: manipulation;
  user-select: none;
  -webkit-tap-highlight-color: transparent;
  stroke-linecap: round;
  stroke-linejoin: round;
}

text {
  font-size: 0.46px;
  font-weight: 700;
  text-anchor: middle;
  dominant-baseline: central;
}

.coat { transition: opacity 0.5s; }
.coat.disguised { opacity: 0.16; }
.hide { fill: #2e1f3a; }

.board:focus-visible .hide { stroke: #fff; stroke-width: 0.2; }

.square {
  fill: #f2c071;
  fill-opacity: 0.11;
  stroke: #f2c071;
  stroke-opacity: 0.14;
  stroke-width: 0.04;
  pointer-events: fill;
  cursor: pointer;
}

.square.tube { fill: currentColor; fill-opacity: 0.2; }
.unlit { fill: none; stroke: currentColor; stroke-width: 0.24; opacity: 0.7; }
.unlit .broad { stroke-width: 1.2; }
.bore, .glazing { fill: none; stroke-width: 0.9; }
.bore { stroke: #000; }

/* The glass is a cool tint whatever the gas, since a thin coat of orange would be a patch's brown. */
.pane { fill: #a9c4ff; fill-opacity: 0.16; stroke: #fff; stroke-opacity: 0.3; stroke-width: 0.05; }

.seam-bed { fill: none; stroke: #2a1430; stroke-width: 0.62; }
.seam-bed.broad { stroke-width: 1.56; }

.shade-0 { fill: #c9772e; }
.shade-1 { fill: #a85a24; }
.shade-2 { fill: #d88f3c; }
.shade-3 { fill: #b86a35; }
.fur rect { animation: sprout 0.22s ease-out; }
.dot circle { fill: #4a2310; }
.dot text { fill: #ffe3b0; }

.drip { fill: #7fd4ff; stroke: #12304f; stroke-width: 0.05; }
.drip.chalked path { transform: translate(0.38px, -0.32px) scale(0.7); }
.wrap { fill: none; stroke: #4a2310; stroke-width: 0.07; }

.next-patch { fill: #f0a850; opacity: 0.85; }
.next-drip { fill: #7fd4ff; opacity: 0.5; }
.next-seam { fill: #fff; }
.next-soaked { fill: none; stroke: #f0a850; stroke-width: 0.07; stroke-dasharray: 0.1 0.16; }
.wrong { fill: var(--wrong); stroke: #fff; stroke-width: 0.05; opacity: 1; }

.aim { fill: none; stroke: #fff; stroke-width: 0.08; }
.aim.refused { opacity: 0.45; }

@keyframes sprout { from { scale: 0.35; } }
