.stage {
  position: relative;
  overflow: clip;
  container-type: size;
  isolation: isolate;
}

/* The world is 32 cells by 28, and is as large as fits. */
.world {
  --cell: min(100cqw / 32, 100cqh / 28);
  position: absolute;
  bottom: 0;
  left: calc(50% - 16 * var(--cell));
  width: calc(32 * var(--cell));
  height: calc(28 * var(--cell));
}

.layer {
  position: absolute;
  inset: 0;
  width: 100%;
  height: 100%;
  overflow: visible;
  pointer-events: none;
}

.flank {
  position: absolute;
  display: grid;
  top: calc(100% * 5.5 / 28);
  left: calc(100% * 9.5 / 32);
  width: calc(100% * 13 / 32);
}

.tubing { animation: strike 0.7s steps(1); }
.disguised .tubing { z-index: 1; }
.runaway, .flank { will-change: transform; }
.foreground { z-index: 2; will-change: transform; }

.tongue { fill: none; stroke: #9a6fe0; stroke-width: 0.5; stroke-linecap: round; }

.speech {
  position: absolute;
  z-index: 3;
  bottom: calc(12.8 * var(--cell));
  left: calc(0.8 * var(--cell));
  max-width: 10.5em;
  padding: 0.6em 0.85em;
  border-radius: 1em;
  background: #fff6e6;
  color: #241226;
  font-size: max(0.75rem, 0.62 * var(--cell));
  font-weight: 700;
  line-height: 1.25;
  quotes: none;
  animation: pipe-up 0.2s ease-out;
}

.speech::after {
  content: "";
  position: absolute;
  top: calc(100% - 1px);
  left: 2em;
  width: 1em;
  height: 1em;
  background: inherit;
  clip-path: polygon(0 0, 100% 0, 90% 100%);
}

.speech.afterward { left: auto; right: calc(0.6 * var(--cell)); width: 8em; }

.rain {
  position: absolute;
  z-index: 3;
  inset: -240px -120px 0;
  background: url(/rain.svg);
  pointer-events: none;
  transform: skewX(-8deg);
  animation: fall 0.7s linear infinite;
}

/* A small screen closes in on her during play, to keep the cells large enough to tap. */
@media (max-width: 700px), (max-height: 560px) {
  .world { transition: inset 0.6s, width 0.6s, height 0.6s; }

  .world:not(.ended) {
    --cell: min(100cqw / 17.4, 100cqh / 21.5);
    bottom: calc(-6 * var(--cell));
    left: calc(50% - 17.4 * var(--cell));
  }
}

/* Here the words have stopped shrinking with the scene, so they go over her back and not her coat. */
@container (width < 480px) or (height < 420px) {
  .speech.outcry {
    bottom: calc(16.8 * var(--cell));
    max-width: min(10.5em, 17.4 * var(--cell));
  }

  .speech.outcry::after { height: calc(4.6 * var(--cell)); }
}

@keyframes pipe-up { from { scale: 0.6; opacity: 0; } }
@keyframes fall { to { transform: skewX(-8deg) translateY(240px); } }
@keyframes strike { 0%, 45% { opacity: 0.3; } 30%, 65% { opacity: 1; } }
