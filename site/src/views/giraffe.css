.giraffe { --skin: #f0bd68; stroke-linecap: round; stroke-linejoin: round; }
.far { --skin: #c4904c; }

.skin { fill: var(--skin); }
.rim { fill: var(--skin); stroke: var(--skin); stroke-width: 0.6; }
.rope { fill: none; stroke: var(--skin); stroke-width: 0.32; }
.spots { fill: #b5652a; stroke: #b5652a; stroke-width: 0.2; }
.tuft { fill: #7a3f1e; }
.mane { fill: none; stroke: #8d4a22; stroke-width: 0.8; stroke-dasharray: 0 0.55; }
.muzzle { fill: #ffe6bd; }
.jaw { fill: #edcc9b; }
.blush { fill: #e58a7b; }
.line { fill: none; stroke: #4a2310; stroke-width: 0.12; }

.eye { animation: blink 4.5s infinite; }
.tail { transform-origin: -0.6px 1.4px; animation: swish 7s ease-in-out infinite; }

/* In disguise, all but her eyes sinks into the dark. */
.body { transition: opacity 0.5s; }
.disguised .body { opacity: 0.09; }
.chewing .jaw { animation: chew 0.4s ease-in-out infinite; }

@keyframes chew { 35% { translate: 0.15px 0.35px; } 70% { translate: -0.15px 0.15px; } }
@keyframes blink { 0%, 94%, 100% { scale: 1 1; } 97% { scale: 1 0.1; } }
@keyframes swish { 0%, 80%, 100% { rotate: 0deg; } 87% { rotate: 12deg; } 94% { rotate: -3deg; } }
