// The map of the town, from which any sign can be played.
import icons { Icon }
import widgets/dialog
import ../art/hats { hat_at }
import ../art/outline { hide_outline }
import ../art/seams { line_through }
import ../art/tubing { main_gas, tubes_around }
import ../game
import ../progress
import ../signs/code { code_of }
import ../signs/made { MadeSign }
import ../signs/place { Place }
import ../signs/plans { puzzle_of }
import ../signs/sign { Sign, Street }
import ../your_street
import ./hat_rack { Trophy }
import ./neon { Neon, NeonLine }

pub view SignPicker(on.close) {
  fn choose(place: Place) {
    if place.id() != game.here.id() { game.open(place) }
    on.close()
  }

  <dialog.Dialog class="town" aria-label="Signs" on.close={on.close()}>
    <header class="row">
      <h2>"Out on the town"</h2>
      <button class="ghost end" on.click={on.close()}>"Close"</button>
    </header>
    for street in Street.all {
      <h3>{street.title}</h3>
      <div class="street">
        for sign in Sign.all if sign.street == street {
          <Tile place={:town(sign)} on.choose={choose(value)}>
            <Thumbnail sign={sign}/>
            {sign.title}
            <small aria-hidden="true">{hat_at(sign).title}</small>
            <Trophy class="prize" sign={sign}/>
          </Tile>
        }
      </div>
    }
    <header class="row yours">
      <h3>"Your street"</h3>
      <button class="primary end" on.click={choose(progress.shop())}>
        <Icon name={icons.store}/>"Open the shop"
      </button>
    </header>
    <YourStreet on.choose={choose(value)}/>
  </dialog.Dialog>
}

action ask_to_remove(sign: MadeSign) {
  skip if running

  detail = "Its turns and its mark go with it."
  if await dialog.confirm("Remove {sign.name}?", detail, accept: "Remove", is_destructive: true) {
    game.remove(sign)
  }
}

view YourStreet(on.choose: Place) {
  <div class="street made" tabindex="-1">
    if your_street.signs.is_empty() {
      <p>"Signs that you make, or that friends send, hang here."</p>
    }
    for sign in your_street.signs key code_of(sign) {
      <div class="lot">
        <Tile place={:made(sign)} on.choose={on.choose(value)}>
          <TubesPicture sign={sign}/>
          {sign.name}
          if your_street.has_won(sign) {
            <svg class="prize won" viewBox="-1 -1 2 2" role="img" aria-label="Won">
              <circle r=".9"/>
              <path d="M-.42 0l.3 .32l.54 -.62"/>
            </svg>
          }
        </Tile>
        <button class="ghost remove" aria-label="Remove {sign.name}" on.click={ask_to_remove(sign)}>
          "Remove"
        </button>
      </div>
    }
  </div>
}

view TubesPicture(sign: MadeSign) {
  <svg
    class="thumbnail"
    viewBox={if sign.hide.uses_neck { "-2.5 -7.5 17 17" } else { "-1.5 -3.5 15 15" }}
    aria-hidden="true"
    style.color={sign.gas.color}
  >
    <path class="silhouette" d={hide_outline(sign.hide.uses_neck)}/>
    <NeonLine paths={line_through(sign.puzzle.tubes, sign.puzzle.start)}/>
  </svg>
}

view Tile(place: Place, children: view(), on.choose: Place) {
  <button
    class="plain tile"
    aria-current={if place.id() == game.here.id() { "true" }}
    on.click={on.choose(place)}
  >
    children()
  </button>
}

// None of the twelve has a broad tube.
view Thumbnail(sign: Sign) {
  live puzzle = puzzle_of(sign)

  <svg
    class="thumbnail"
    viewBox="-7 -12.5 27 27"
    aria-hidden="true"
    style.color={main_gas(sign).color}
  >
    <Neon path={line_through(@puzzle.tubes, @puzzle.start).thin}/>
    for index, (gas, path) in tubes_around(sign) key index {
      <Neon path={path} style.color={gas.color}/>
    }
  </svg>
}
