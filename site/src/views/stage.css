.stage {
  position: relative;
  overflow: clip;
  container-type: size;
  isolation: isolate;
}

/* The world is 32 cells by 28, and is as large as fits. */
.world {
  --cell: min(100cqw / 32, 100cqh / 28);
  position: absolute;
  bottom: 0;
  left: calc(50% - 16 * var(--cell));
  width: calc(32 * var(--cell));
  height: calc(28 * var(--cell));
}

.layer {
  position: absolute;
  inset: 0;
  width: 100%;
  height: 100%;
  overflow: visible;
  pointer-events: none;
}

.flank {
  position: absolute;
  display: grid;
  top: calc(5.5 * var(--cell));
  left: calc(9.5 * var(--cell));
  width: calc(13 * var(--cell));
}

.tubing { animation: strike 0.7s steps(1); }
.foreground { z-index: 2; will-change: transform; }

.rain {
  position: absolute;
  z-index: 3;
  inset: -240px -120px 0;
  background: url(/rain.svg);
  pointer-events: none;
  transform: skewX(-8deg);
  animation: fall 0.7s linear infinite;
}

/* A narrow screen crops the street, to keep the cells large enough to tap. */
@container (aspect-ratio < 0.95) {
  .world {
    --cell: min(100cqw / 18.5, 100cqh / 28);
    left: calc(50% - 17 * var(--cell));
  }
}

@keyframes fall { to { transform: skewX(-8deg) translateY(240px); } }
@keyframes strike { 0%, 45% { opacity: 0.3; } 30%, 65% { opacity: 1; } }
