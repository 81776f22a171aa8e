.keeper { stroke-linecap: round; }

.boot { fill: #ffd23f; transform-origin: 0 -2.4px; }
.boot.behind { fill: #c49a22; }
.raincoat { fill: #3f8a5a; }
.sleeve { fill: none; stroke: #2f6e47; stroke-width: 0.75; }
.fastening { stroke: #ffd23f; stroke-width: 0.22; stroke-dasharray: 0 0.55; }
.face { fill: #f2b99a; }
.nose { fill: #e58a7b; }
.pupil { fill: #241226; }
.hair { fill: none; stroke: #eee8f5; stroke-width: 0.36; }

.umbrella { transform-origin: 1.7px -3.9px; transition: rotate 0.3s; }
.shaft { fill: none; stroke: #cfc6e4; stroke-width: 0.14; }
.canopy { fill: #d8394b; }
.stripe { fill: #f7e6df; }
.startled .umbrella { rotate: 5deg; }
.inside-out .canopy, .inside-out .stripe { transform-origin: 1.7px -10.4px; scale: 0.8 -1; }

.walking .boot { animation: stride 0.24s ease-in-out infinite alternate; }
.walking .boot.behind { animation-direction: alternate-reverse; }
.splash { fill: none; stroke: #9fdcff; stroke-width: 0.16; animation: splash 0.24s ease-out infinite; }

@keyframes stride { from { rotate: -24deg; } to { rotate: 24deg; } }
@keyframes splash { from { scale: 0.5; } to { scale: 1.5; opacity: 0.2; } }
