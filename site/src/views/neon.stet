import ../art/alphabet { letter }
import ../art/seams { Paths }

// A glass tube, which glows in the current CSS color. The glow is layers of strokes, since a blur
// would be slow to repaint.
pub view Neon(path: Str, ...g) {
  <g class="neon" ...>
    <path class="haze" d={path}/>
    <path class="glow" d={path}/>
    <path class="glass" d={path}/>
    <path class="core" d={path}/>
  </g>
}

// A line of neon through cells. Any attributes go to its thin part.
pub view NeonLine(paths: Paths, ...g) {
  <Neon path={paths.thin} .../>
  <Neon class="broad" path={paths.broad}/>
}

// A word in neon, with this step across and down from each letter to the next.
pub view NeonWord(word: Str, across: F64 = 0.0, down: F64 = 0.0, ...g) {
  <g class="word" ...>
    for index, name in word.bytes key index {
      <Neon
        path={letter(Char(name))}
        transform="translate({F64(index) * across} {F64(index) * down})"
      />
    }
  </g>
}
