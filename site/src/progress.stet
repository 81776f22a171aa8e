// What the browser remembers between visits. Signs are saved by name, so that the list can change.
import json { Json }
import storage
import ./rules/coat { Move }
import ./signs/sign { Sign }

data Passed { signs: List<Text> = [] }
Passed is Json

// The games that haven't been won yet, and the sign that was played last.
data Games {
  moves: Map<Text, List<Move>> = Map(),
  undone: Map<Text, List<Move>> = Map(),
  latest: Text = "",
}

Games is Json

live passed = storage.slot("passed", Passed {})
live games = storage.slot("games", Games {})
live chalk = storage.slot("chalk", true)
live sound = storage.slot("sound", true)

pub live has_sound = @sound.value
pub live shows_chalk = @chalk.value
pub live hats_eaten = Sign.all.count(sign => has_passed(sign))

pub fn has_passed(sign: Sign) -> Bool { @passed.value.signs.has(sign.name) }

pub fn record_pass(sign: Sign) {
  @passed.change(it => if not it.signs.has(sign.name) { it.signs.push(sign.name) })
}

pub fn first_unpassed() -> Sign? { Sign.all.first_where(sign => not has_passed(sign)) }

pub fn saved_moves(sign: Sign) -> List<Move> { @games.value.moves.get(sign.name) else [] }

pub fn saved_undone(sign: Sign) -> List<Move> { @games.value.undone.get(sign.name) else [] }

pub fn save_moves(sign: Sign, moves: List<Move>, undone: List<Move>) {
  @games.change(it => {
    it.moves[sign.name] = moves
    it.undone[sign.name] = undone
    it.latest = sign.name
  })
}

// The sign that was played last, if it has any turns, played or undone.
pub fn sign_to_resume() -> Sign? {
  sign = try Sign.from_name(@games.value.latest)
  if saved_moves(sign).is_empty() and saved_undone(sign).is_empty() { none } else { sign }
}

pub fn set_chalk(is_on: Bool) { @chalk.set(is_on) }

pub fn set_sound(is_on: Bool) { @sound.set(is_on) }
