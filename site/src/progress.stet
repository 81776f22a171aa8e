// What the browser remembers between visits. Signs are saved by name, so that the list can change.
import json { Json }
import storage
import ./rules/coat { Move }
import ./rules/grid { Cell }
import ./rules/hide { Hide }
import ./signs/made
import ./signs/place { Place, shop_id }
import ./signs/sign { Sign }
import ./turns { Turns, no_turns }
import ./your_street

data Passed { signs: List<Text> = [] }
Passed is Json

// The games that haven't been won yet, and the sign that was played last.
data Games {
  moves: Map<Text, List<Move>> = Map(),
  undone: Map<Text, List<Move>> = Map(),
  latest: Text = "",
}

Games is Json

fn Games.turns_at(self, sign: Sign) -> Turns {
  Turns { moves: @moves.get(sign.name) else [], undone: @undone.get(sign.name) else [] }
}

fn Games.record(edit self, sign: Sign, turns: Turns) {
  @moves[sign.name] = turns.moves
  @undone[sign.name] = turns.undone
  @latest = sign.name
}

// The shop's turns make sense only on its hide, so they're saved together.
data Work {
  uses_neck: Bool = false,
  drips: List<Cell> = [],
  moves: List<Move> = [],
  undone: List<Move> = [],
} where made.dot_count(moves) + made.dot_count(undone) <= made.max_dots

Work is Json

fn Work.new(hide: Hide, turns: Turns) -> Work {
  Work { uses_neck: hide.uses_neck, drips: hide.drips, moves: turns.moves, undone: turns.undone }
}

fn Work.turns(self) -> Turns { Turns { moves: @moves, undone: @undone } }

live passed = storage.slot("passed", Passed {})
live games = storage.slot("games", Games {})
live work = storage.slot("shop", Work {})
live chalk = storage.slot("chalk", true)
live sound = storage.slot("sound", true)

pub live has_sound = @sound.value
pub live shows_chalk = @chalk.value
pub live hats_eaten = Sign.all.count(sign => has_passed(sign))

pub fn has_passed(sign: Sign) -> Bool { @passed.value.signs.has(sign.name) }

pub fn record_pass(sign: Sign) {
  @passed.change(it => if not it.signs.has(sign.name) { it.signs.push(sign.name) })
}

pub fn first_unpassed() -> Sign? { Sign.all.first_where(sign => not has_passed(sign)) }

// The shop, with the hide that it was left with.
pub fn shop() -> Place { :shop(Hide(@work.value.uses_neck, @work.value.drips)) }

pub fn saved_turns(place: Place) -> Turns {
  match place {
    :town(sign) => @games.value.turns_at(sign)
    :made(sign) => your_street.saved_turns(sign)
    :shop(_) => @work.value.turns()
  }
}

// The place also becomes the one that was played last.
pub fn save_turns(place: Place, turns: Turns) {
  match place {
    :town(sign) => @games.change(it => it.record(sign, turns))

    // Another tab has removed it.
    :made(sign) if not your_street.has(sign) => {}
    :made(sign) => {
      your_street.save_turns(sign, turns)
      set_latest(place)
    }
    :shop(hide) => {
      @work.set(Work(hide, turns))
      set_latest(place)
    }
  }
}

fn set_latest(place: Place) { @games.change(it => it.latest = place.id()) }

// Where a visit begins.
pub fn first_place() -> Place {
  place_to_resume() else :town(first_unpassed() else Sign.lollipop)
}

// The place that was played last, if it has any turns, played or undone, or other work.
fn place_to_resume() -> Place? {
  place = try place_with_id(@games.value.latest)
  is_set_up = place is :shop(hide) and hide != Hide(false, [])
  if saved_turns(place) == no_turns and not is_set_up { none } else { place }
}

fn place_with_id(id: Str) -> Place? {
  if id == shop_id { return shop() }
  if Sign.from_name(id) is some(sign) { return :town(sign) }
  your_street.signs.map(sign => Place.made(sign)).first_where(place => place.id() == id)
}

pub fn set_chalk(is_on: Bool) { @chalk.set(is_on) }

pub fn set_sound(is_on: Bool) { @sound.set(is_on) }
