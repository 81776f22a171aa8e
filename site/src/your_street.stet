// The made signs that the browser remembers, oldest first.
//
// Each has three keys, for its listing, its turns and its mark. Only adding or removing a sign
// writes its listing, so nothing that's played can drop a sign or bring one back.
import json { Json }
import storage
import ./rules/coat { Move }
import ./shelf
import ./signs/code { code_of, read_code }
import ./signs/made { MadeSign }
import ./turns { Turns, no_turns }

const listing_key = "listing/"
const turns_key = "turns/"
const mark_key = "won/"

// Signs are numbered as they're added. Two that are added at once may share a number.
type Listing = hung(number: Int) | removed
Listing is Json { is_saved = true }

// Older saves have the whole street in one slot. A lot there counts until its sign has a listing.
data Lot { code: Text, is_won: Bool = false, moves: List<Move> = [], undone: List<Move> = [] }
Lot is Json

// Each lot has a line to itself, so that damage to one costs no other.
fn read_lots(text: Str) -> List<Lot>? {
  text.lines().filter_map(line => json.try_decode<Lot>(line))
}

fn write_lots(saved: List<Lot>) -> Text { saved.map(lot => json.encode(lot)).join("\n") }

live old_street = storage.slot("street", List<Lot>(), from_text: read_lots, to_text: write_lots)
live lots = @old_street.value.filter(lot => not shelf.texts.has(listing_key + lot.code))
live numbered = numbered_codes(shelf.texts)

// Reading a code grows its sign, so that's done when the codes change, and not after every move.
live codes = @lots.map(lot => lot.code) + @numbered.map(((_, code)) => code)
pub live signs = distinct_signs(@codes)

fn numbered_codes(texts: Map<Text, Text>) -> List<(Int, Text)> {
  var found = List<(Int, Text)>()
  for key, text in texts {
    code = key.strip_prefix(listing_key) else continue
    if json.try_decode<Listing>(text) is some(:hung(number)) { found.push((number, code)) }
  }

  found.sorted()
}

fn distinct_signs(saved: [Text]) -> List<MadeSign> {
  var found = List<MadeSign>()
  for sign in saved.filter_map(code => read_code(code)) {
    if not found.any(other => other.is_same_as(sign)) { found.push(sign) }
  }

  found
}

// Returns the sign to open, which is the one that's there already if they're the same.
pub fn add(sign: MadeSign) -> MadeSign {
  read_again()
  if @signs.first_where(other => other.is_same_as(sign)) is some(other) { return other }

  // Another tab may have saved a move here just as the sign was last removed.
  code = code_of(sign)
  forget_play(code)
  number = (@numbered.last()?.0 else 0) + 1
  shelf.set(listing_key + code, json.encode(Listing.hung(number)))
  sign
}

pub fn remove(sign: MadeSign) {
  read_again()
  for code in @codes.filter(it => read_code(it) is some(other) and other.is_same_as(sign)) {
    forget_play(code)
    if @old_street.value.any(lot => lot.code == code) {
      @old_street.change(it => it.retain(lot => lot.code != code))

      // Another tab that's removing a lot could write this one back.
      shelf.set(listing_key + code, json.encode(Listing.removed))
    } else {
      shelf.remove(listing_key + code)
    }
  }
}

fn read_again() {
  @old_street.read_again()
  shelf.read_again()
}

fn forget_play(code: Str) {
  shelf.remove(turns_key + code)
  shelf.remove(mark_key + code)
}

pub fn sign_after(sign: MadeSign) -> MadeSign? { @signs.get(try @signs.find(sign) + 1) }

pub fn has(sign: MadeSign) -> Bool { @codes.has(code_of(sign)) }

pub fn has_won(sign: MadeSign) -> Bool {
  shelf.texts.has(mark_key + code_of(sign)) or lot_of(sign)?.is_won == true
}

pub fn record_win(sign: MadeSign) {
  if has(sign) { shelf.set(mark_key + code_of(sign), "true") }
}

pub fn saved_turns(sign: MadeSign) -> Turns {
  if shelf.texts.get(turns_key + code_of(sign)) is some(text) {
    return json.try_decode<Turns>(text) else no_turns
  }

  lot = lot_of(sign) else return no_turns
  Turns { moves: lot.moves, undone: lot.undone }
}

pub fn save_turns(sign: MadeSign, turns: Turns) {
  shelf.set(turns_key + code_of(sign), json.encode(turns))
}

fn lot_of(sign: MadeSign) -> Lot? {
  code = code_of(sign)
  @lots.first_where(lot => lot.code == code)
}
