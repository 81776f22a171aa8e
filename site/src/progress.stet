// What the browser remembers between visits. Signs are saved by name, so that the list can change.
import json { Json }
import storage
import ./rules/coat { Move }
import ./rules/grid { Cell }
import ./rules/hide { Hide }
import ./signs/made
import ./signs/place { Place, shop_id }
import ./signs/sign { Sign }
import ./your_street

data Passed { signs: List<Text> = [] }
Passed is Json

// The games that haven't been won yet, and the sign that was played last.
data Games {
  moves: Map<Text, List<Move>> = Map(),
  undone: Map<Text, List<Move>> = Map(),
  latest: Text = "",
}

Games is Json

// The shop's turns make sense only on its hide, so they're saved together.
data Work {
  uses_neck: Bool = false,
  drips: List<Cell> = [],
  moves: List<Move> = [],
  undone: List<Move> = [],
} where made.dot_count(moves) + made.dot_count(undone) <= made.max_dots

Work is Json

live passed = storage.slot("passed", Passed {})
live games = storage.slot("games", Games {})
live work = storage.slot("shop", Work {})
live chalk = storage.slot("chalk", true)
live sound = storage.slot("sound", true)

pub live has_sound = @sound.value
pub live shows_chalk = @chalk.value
pub live hats_eaten = Sign.all.count(sign => has_passed(sign))

pub fn has_passed(sign: Sign) -> Bool { @passed.value.signs.has(sign.name) }

pub fn record_pass(sign: Sign) {
  @passed.change(it => if not it.signs.has(sign.name) { it.signs.push(sign.name) })
}

pub fn first_unpassed() -> Sign? { Sign.all.first_where(sign => not has_passed(sign)) }

// The shop, with the hide that it was left with.
pub fn shop() -> Place { :shop(Hide(@work.value.uses_neck, @work.value.drips)) }

// The moves that were played, and those that were undone.
pub fn saved_moves(place: Place) -> (List<Move>, List<Move>) {
  match place {
    :town(sign) =>
      (@games.value.moves.get(sign.name) else [], @games.value.undone.get(sign.name) else [])
    :made(sign) => your_street.saved_moves(sign)
    :shop(_) => (@work.value.moves, @work.value.undone)
  }
}

pub fn save_moves(place: Place, moves: List<Move>, undone: List<Move>) {
  match place {
    // Another tab has removed it.
    :made(sign) if not your_street.has(sign) => return
    :made(sign) => your_street.save_moves(sign, moves, undone)
    :shop(hide) => @work.set(Work { uses_neck: hide.uses_neck, drips: hide.drips, moves, undone })
    :town(_) => {}
  }

  @games.change(it => {
    it.latest = place.id()
    if place is :town(sign) {
      it.moves[sign.name] = moves
      it.undone[sign.name] = undone
    }
  })
}

// Where a visit begins.
pub fn first_place() -> Place {
  place_to_resume() else :town(first_unpassed() else Sign.lollipop)
}

// The place that was played last, if it has any turns, played or undone, or other work.
fn place_to_resume() -> Place? {
  place = try place_with_id(@games.value.latest)
  (moves, undone) = saved_moves(place)
  is_set_up = place is :shop(hide) and hide != Hide(false, [])
  if moves.is_empty() and undone.is_empty() and not is_set_up { none } else { place }
}

fn place_with_id(id: Str) -> Place? {
  if id == shop_id { return shop() }
  if Sign.from_name(id) is some(sign) { return :town(sign) }
  your_street.signs.map(sign => Place.made(sign)).first_where(place => place.id() == id)
}

pub fn set_chalk(is_on: Bool) { @chalk.set(is_on) }

pub fn set_sound(is_on: Bool) { @sound.set(is_on) }
