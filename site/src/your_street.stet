// The made signs that the browser remembers, oldest first.
//
// Each has a listing, its turns and its mark, under a key apiece. Only adding or removing a sign
// writes its listing, so nothing that's played can drop a sign or bring one back.
import json
import ./old_street
import ./shelf
import ./signs/code { code_of, read_code }
import ./signs/made { MadeSign }
import ./street_keys { Listing, listing_key, mark_key, mark_text, turns_key }
import ./turns { Turns, no_turns }

live numbered = numbered_codes(shelf.texts)

// An older save lies under the shelf. Its signs come first, and its texts fill in for missing keys.
live codes = old_street.codes + @numbered.map(((_, code)) => code)

fn text_at(key: Str) -> Text? { shelf.texts.get(key) else old_street.texts.get(key) }

// Reading a code grows its sign, so that's done when the codes change, and not after every move.
pub live signs = distinct_signs(@codes)

fn numbered_codes(texts: Map<Text, Text>) -> List<(Int, Text)> {
  var found = List<(Int, Text)>()
  for key, text in texts {
    code = key.strip_prefix(listing_key) else continue
    if json.try_decode<Listing>(text) is some(:hung(number)) { found.push((number, code)) }
  }

  found.sorted()
}

fn distinct_signs(saved: [Text]) -> List<MadeSign> {
  var found = List<MadeSign>()
  for sign in saved.filter_map(code => read_code(code)) {
    if not found.any(other => other.is_same_as(sign)) { found.push(sign) }
  }

  found
}

// Returns the sign to open, which is the one that's there already if they're the same.
pub fn add(sign: MadeSign) -> MadeSign {
  read_again()
  if @signs.first_where(other => other.is_same_as(sign)) is some(other) { return other }

  // Another tab may have saved a move here just as the sign was last removed.
  code = code_of(sign)
  forget_play(code)
  number = (@numbered.last()?.0 else 0) + 1
  shelf.set(listing_key + code, json.encode(Listing.hung(number)))
  sign
}

pub fn remove(sign: MadeSign) {
  read_again()
  for code in @codes.filter(it => read_code(it) is some(other) and other.is_same_as(sign)) {
    forget_play(code)
    if not old_street.remove(code) { shelf.remove(listing_key + code) }
  }
}

fn read_again() {
  old_street.read_again()
  shelf.read_again()
}

fn forget_play(code: Str) {
  shelf.remove(turns_key + code)
  shelf.remove(mark_key + code)
}

pub fn sign_after(sign: MadeSign) -> MadeSign? { @signs.get(try @signs.find(sign) + 1) }

pub fn has(sign: MadeSign) -> Bool { @codes.has(code_of(sign)) }

pub fn has_won(sign: MadeSign) -> Bool { text_at(mark_key + code_of(sign)) is not none }

pub fn record_win(sign: MadeSign) {
  if has(sign) { shelf.set(mark_key + code_of(sign), mark_text) }
}

pub fn saved_turns(sign: MadeSign) -> Turns {
  text = text_at(turns_key + code_of(sign)) else return no_turns
  json.try_decode<Turns>(text) else no_turns
}

pub fn save_turns(sign: MadeSign, turns: Turns) {
  shelf.set(turns_key + code_of(sign), json.encode(turns))
}
