// The map of the town, from which any sign can be played.
import icons { Icon }
import widgets/dialog
import ../art/hats { hat_at }
import ../art/shapes
import ../art/tubing { main_gas, tubes_around }
import ../game
import ../progress
import ../signs/place { Place }
import ../signs/plans { puzzle_of }
import ../signs/sign { Sign, Street }
import ./hat_rack { Trophy }
import ./neon { Neon }

pub view SignPicker(on.close) {
  fn choose(place: Place) {
    if place.id() != game.here.id() { game.open(place) }
    on.close()
  }

  <dialog.Dialog class="town" aria-label="Signs" on.close={on.close()}>
    <header class="row">
      <h2>"Out on the town"</h2>
      <button class="ghost end" on.click={on.close()}>"Close"</button>
    </header>
    for street in Street.all {
      <h3>{street.title}</h3>
      <div class="street">
        for sign in Sign.all if sign.street == street {
          <Tile place={:town(sign)} on.choose={choose(value)}>
            <Thumbnail sign={sign}/>
            {sign.title}
            <small aria-hidden="true">{hat_at(sign).title}</small>
            <Trophy class="prize" sign={sign}/>
          </Tile>
        }
      </div>
    }
    <header class="row yours">
      <h3>"Your street"</h3>
      <button class="primary end" on.click={choose(progress.shop())}>
        <Icon name={icons.store}/>"Open the shop"
      </button>
    </header>
  </dialog.Dialog>
}

view Tile(place: Place, children: view(), on.choose: Place) {
  <button
    class="plain tile"
    aria-current={if place.id() == game.here.id() { "true" }}
    on.click={on.choose(place)}
  >
    children()
  </button>
}

view Thumbnail(sign: Sign) {
  live puzzle = puzzle_of(sign)

  <svg
    class="thumbnail"
    viewBox="-7 -12.5 27 27"
    aria-hidden="true"
    style.color={main_gas(sign).color}
  >
    <Neon path={shapes.line_through(@puzzle.tubes, @puzzle.start)}/>
    for index, (gas, path) in tubes_around(sign) key index {
      <Neon path={path} style.color={gas.color}/>
    }
  </svg>
}
