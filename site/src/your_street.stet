// The made signs that the browser remembers, oldest first.
import json { Json }
import storage
import ./rules/coat { Move }
import ./signs/code { code_of, read_code }
import ./signs/made { MadeSign }

// A sign is saved with its mark and its turns, so that they come and go together.
data Lot { code: Text, is_won: Bool = false, moves: List<Move> = [], undone: List<Move> = [] }
Lot is Json

// Each lot has a line to itself, so that damage to one costs no other.
fn read_lots(text: Str) -> List<Lot>? {
  text.lines().filter_map(line => json.try_decode<Lot>(line))
}

fn write_lots(saved: List<Lot>) -> Text { saved.map(lot => json.encode(lot)).join("\n") }

live lots = storage.slot("street", List<Lot>(), from_text: read_lots, to_text: write_lots)

// Reading a code grows its sign, so that's done when the codes change, and not after every move.
live codes = @lots.value.map(lot => lot.code)
pub live signs = distinct_signs(@codes)

fn distinct_signs(saved: [Text]) -> List<MadeSign> {
  var found = List<MadeSign>()
  for sign in saved.filter_map(code => read_code(code)) {
    if not found.any(other => other.is_same_as(sign)) { found.push(sign) }
  }

  found
}

// Returns the sign to open, which is the one that's there already if they're the same.
pub fn add(sign: MadeSign) -> MadeSign {
  @lots.change(it => {
    for other in distinct_signs(it.map(lot => lot.code)) {
      if other.is_same_as(sign) { return other }
    }

    it.push(Lot { code: code_of(sign) })
    sign
  })
}

pub fn remove(sign: MadeSign) {
  @lots.change(
    it => it.retain(lot => not (read_code(lot.code) is some(other) and other.is_same_as(sign)))
  )
}

pub fn sign_after(sign: MadeSign) -> MadeSign? { @signs.get(try @signs.find(sign) + 1) }

pub fn has(sign: MadeSign) -> Bool { lot_of(sign) is not none }

pub fn has_won(sign: MadeSign) -> Bool { lot_of(sign)?.is_won == true }

pub fn record_win(sign: MadeSign) {
  code = code_of(sign)
  @lots.change(it => {
    for edit lot in it {
      if lot.code == code { lot.is_won = true }
    }
  })
}

pub fn saved_moves(sign: MadeSign) -> (List<Move>, List<Move>) {
  lot = lot_of(sign) else return ([], [])
  (lot.moves, lot.undone)
}

pub fn save_moves(sign: MadeSign, moves: List<Move>, undone: List<Move>) {
  code = code_of(sign)
  @lots.change(it => {
    for edit lot in it {
      if lot.code == code { lot = Lot { ..lot, moves, undone } }
    }
  })
}

fn lot_of(sign: MadeSign) -> Lot? {
  code = code_of(sign)
  @lots.value.first_where(lot => lot.code == code)
}
