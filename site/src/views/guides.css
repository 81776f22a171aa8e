.chalk circle { fill: #1b1331; stroke: currentColor; stroke-width: 0.05; }
.chalk text { fill: #fff; font-size: 0.46px; font-weight: 700; text-anchor: middle; dominant-baseline: central; }
.chalk path { fill: none; stroke: #0b2a16; stroke-width: 0.11; }

.on-time circle { fill: var(--right); stroke: none; }
.mistimed circle { fill: #ffe9cf; stroke: none; }
.mistimed text { fill: #8a1620; }

.hint circle { fill: #ffffff40; stroke: var(--right); stroke-width: 0.13; animation: beckon 0.7s ease-in-out infinite alternate; }

@keyframes beckon { to { scale: 1.35; } }
