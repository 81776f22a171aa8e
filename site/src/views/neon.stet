// A glass tube, which glows in the current CSS color. The glow is layers of strokes, since a blur
// would be slow to repaint.
pub view Neon(path: Str, ...g) {
  <g class="neon" ...>
    <path class="haze" d={path}/>
    <path class="glow" d={path}/>
    <path class="glass" d={path}/>
    <path class="core" d={path}/>
  </g>
}
