// Her flank: the grid that's played on, and the coat that has grown there.
import ../art/outline { hide_outline }
import ../art/patches { patch_filling }
import ../art/point { centered_on }
import ../art/seams { Paths, bed_under, line_through }
import ../commentary
import ../game
import ../preview
import ../rules/coat { Mark }
import ../rules/grid { Cell }
import ./flaws { FlawMark }
import ./guides { ChalkMarks, HintRing }
import ./neon { NeonLine }

const shade_count = 4
const drip_shape = "M0 -.38Q.26 0 .26 .1A.26 .26 0 0 1 -.26 .1Q-.26 0 0 -.38Z"

live marks = game.history.coat.marks
live hide = grid.cells.filter(cell => game.puzzle.start.marks[cell] != :outside)

fn cells_marked(mark: Mark) -> List<Cell> { @hide.filter(cell => @marks[cell] == mark) }

pub view Board(is_disguised: Bool) {
  live outline = hide_outline(game.puzzle.uses_neck())
  live tubes = line_through(game.puzzle.tubes, game.puzzle.start)
  live seams = line_through(cells_marked(:seam), game.history.coat)

  <svg
    class="board"
    viewBox="-0.5 -6.5 13 15"
    role="application"
    aria-label="Her coat"
    id="board"
    tabindex="0"
    on.focus={preview.return_to_board()}
    on.keydown.enter={preview.press_key_on_board()}
    on.keydown.space.prevent={preview.press_key_on_board()}
  >
    <clipPath id="hide"><path d={@outline}/></clipPath>
    <g class="coat" class.disguised={is_disguised} clip-path="url(#hide)">
      <path class="hide" d={@outline}/>
      for cell in @hide { <Square cell={cell}/> }
      for index, dot in game.dots key dot.cell {
        <Patch dot={dot.cell} turn={dot.turn} shade={index % shade_count}/>
      }
      <SeamBed paths={bed_under(@seams, game.history.coat)}/>
    </g>
    <UnlitTubes paths={@tubes}/>
    <NeonLine class="seams" paths={@seams}/>
    <ChalkMarks/>
    for cell in cells_marked(:drip) {
      <g class="drip" class.chalked={preview.chalked.has(cell)} transform={centered_on(cell)}>
        <path d={drip_shape}/>
      </g>
    }
    if game.puzzle.uses_neck() and game.verdict == :unfinished { <WrapArrows/> }
    <Preview/>
    <HintRing/>
    for cell in game.flaws {
      flaw = game.flaw_at(game.history.coat, cell) else continue
      <FlawMark flaw={flaw} transform={centered_on(cell)}/>
    }
    if preview.aim is some(cell) and game.verdict == :unfinished {
      <rect
        class="aim"
        class.refused={preview.step == :wait}
        transform={centered_on(cell)}
        x="-.5"
        y="-.5"
        width="1"
        height="1"
        rx=".2"
      />
    }
  </svg>
  <p class="sr-only" aria-live="polite">
    if preview.aim is some(cell) {
      {commentary.cell_text(game.puzzle, game.history.coat, cell)}
    }
  </p>
}

// The squares are for pointers. Keys and screen readers use the board as a whole.
view Square(cell: Cell) {
  <rect
    class="square"
    role="presentation"
    class.tube={game.puzzle.tubes.has(cell)}
    transform={centered_on(cell)}
    x="-.5"
    y="-.5"
    width="1"
    height="1"
    on.pointerenter={if not event.touch { preview.aim_at(cell) }}
    on.pointermove={if not event.touch { preview.point_at(cell) }}
    on.pointerleave={if not event.touch { preview.aim_away_from(cell) }}
    on.pointerup={preview.lift_finger()}
    on.click={preview.click_on(cell, event)}
  />
}

view SeamBed(paths: Paths) {
  <path class="seam-bed" d={paths.thin}/>
  <path class="seam-bed broad" d={paths.broad}/>
}

// A mask hollows out the broad tubes, so that the grid shows through between their walls, and the
// thin tubes open into them. The glass would dim the grid, so it's tiled with a pane for each cell.
view UnlitTubes(paths: Paths) {
  <mask id="hollow" maskUnits="userSpaceOnUse" x="-2" y="-8" width="16" height="18">
    <rect x="-2" y="-8" width="16" height="18" fill="#fff"/>
    <path class="bore" d={paths.broad}/>
  </mask>
  <pattern id="pane" patternUnits="userSpaceOnUse" x=".5" y=".5" width="1" height="1">
    <rect class="pane" width="1" height="1"/>
  </pattern>
  <path class="glazing" d={paths.broad} stroke="url(#pane)"/>
  <g class="unlit" mask={if not paths.broad.is_empty() { "url(#hollow)" }}>
    <path class="tubes" d={paths.thin}/>
    <path class="broad" d={paths.broad}/>
  </g>
}

view Patch(dot: Cell, turn: Int, shade: Int) {
  <g class="patch shade-{shade}">
    <path d={patch_filling(game.history.coat, dot)}/>
    for cell in cells_marked(:patch(dot)) {
      <g class="fur" transform={centered_on(cell)}>
        <rect x="-.54" y="-.54" width="1.08" height="1.08" rx=".3"/>
      </g>
    }
    <g class="dot" transform={centered_on(dot)}><circle r=".33"/><text>"{turn}"</text></g>
  </g>
}

// These show that the two sides of her neck are joined.
view WrapArrows() {
  for y in -grid.neck_rows..0 {
    <path class="wrap" d="M8.42 {y}m0 -.16l-.14 .16l.14 .16M12.58 {y}m0 -.16l.14 .16l-.14 .16"/>
  }
}

view Preview() {
  if preview.step is :drip(cell) and @marks[cell] == :bare {
    <path class="next-drip" transform={centered_on(cell)} d={drip_shape}/>
  }
  for cell in @hide if preview.next_coat.marks[cell] != @marks[cell] {
    is_flaw = game.flaw_at(preview.next_coat, cell) is not none
    match preview.next_coat.marks[cell] {
      :patch(dot) => <circle
        class="next-patch"
        class.wrong={is_flaw}
        transform={centered_on(cell)}
        r={if dot == cell { 0.33 } else { 0.2 }}
      />
      :seam => <path
        class="next-seam"
        class.wrong={is_flaw}
        transform={centered_on(cell)}
        d="M0 -.44Q.07 -.07 .44 0Q.07 .07 0 .44Q-.07 .07 -.44 0Q-.07 -.07 0 -.44Z"
      />
      else => <circle class="next-soaked" transform={centered_on(cell)} r=".42"/>
    }
  }
}
