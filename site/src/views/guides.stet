// What's drawn over the coat to help with the next move.
import ../art/point { centered_on }
import ../game
import ../preview

pub view ChalkMarks() {
  for tube in game.puzzle.tubes {
    mark = preview.chalked.get(tube) else continue

    // The preview has the tubes that are about to be covered.
    if not preview.next_coat.marks[tube].is_open() { continue }
    <g
      class="chalk"
      class.on-time={mark == :on_time}
      class.mistimed={mark is :early(_) | :late(_)}
      transform={centered_on(tube)}
    >
      <circle r=".4"/>
      match mark {
        :turns_left(turns) => <text>"{turns}"</text>
        :early(turns) => <text>"−{turns}"</text>
        :late(turns) => <text>"+{turns}"</text>
        :on_time => <path d="M-.18 0l.13 .14l.24 -.28"/>
      }
    </g>
  }
}

pub view HintRing() {
  if game.hint is some(:play(:plant(cell))) {
    <g class="hint" transform={centered_on(cell)}><circle r=".45"/></g>
  }
}
