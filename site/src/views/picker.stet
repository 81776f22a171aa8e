// The map of the town, from which any sign can be played.
import widgets/dialog
import ../art/hats { hat_at }
import ../art/shapes
import ../art/tubing { main_gas, tubes_around }
import ../game
import ../signs/plans { puzzle_of }
import ../signs/sign { Sign, Street }
import ./hat_rack { Trophy }
import ./neon { Neon }

pub view SignPicker(on.close) {
  fn choose(sign: Sign) {
    if sign != game.current_sign { game.open(sign) }
    on.close()
  }

  <dialog.Dialog class="town" aria-label="Signs" on.close={on.close()}>
    <header class="row">
      <h2>"Out on the town"</h2>
      <button class="ghost end" on.click={on.close()}>"Close"</button>
    </header>
    for street in Street.all {
      <h3>{street.title}</h3>
      <div class="street">
        for sign in Sign.all if sign.street == street {
          <button
            class="plain tile"
            aria-current={if sign == game.current_sign { "true" }}
            on.click={choose(sign)}
          >
            <Thumbnail sign={sign}/>
            {sign.title}
            <small aria-hidden="true">{hat_at(sign).title}</small>
            <Trophy class="prize" sign={sign}/>
          </button>
        }
      </div>
    }
  </dialog.Dialog>
}

view Thumbnail(sign: Sign) {
  live puzzle = puzzle_of(sign)

  <svg
    class="thumbnail"
    viewBox="-7 -12.5 27 27"
    aria-hidden="true"
    style.color={main_gas(sign).color}
  >
    <Neon path={shapes.line_through(@puzzle.tubes, @puzzle.start)}/>
    for index, (gas, path) in tubes_around(sign) key index {
      <Neon path={path} style.color={gas.color}/>
    }
  </svg>
}
