// Older saves have the whole street in one slot, with a lot for each sign. They're read where they
// are, and put here into the terms of today's keys.
import json { Json }
import storage
import ./rules/coat { Move }
import ./shelf
import ./street_keys { Listing, listing_key, mark_key, mark_text, turns_key }
import ./turns { Turns }

data Lot { code: Text, is_won: Bool = false, moves: List<Move> = [], undone: List<Move> = [] }
Lot is Json

// Each lot has a line to itself, so that damage to one costs no other.
fn read_lots(text: Str) -> List<Lot>? {
  text.lines().filter_map(line => json.try_decode<Lot>(line))
}

fn write_lots(saved: List<Lot>) -> Text { saved.map(lot => json.encode(lot)).join("\n") }

live slot = storage.slot("street", List<Lot>(), from_text: read_lots, to_text: write_lots)

// A lot counts until its sign has a listing.
live lots = @slot.value.filter(lot => not shelf.texts.has(listing_key + lot.code))

pub live codes = @lots.map(lot => lot.code)

// What the shelf would hold for these signs' turns and marks.
pub live texts = texts_of(@lots)

fn texts_of(saved: [Lot]) -> Map<Text, Text> {
  var found = Map<Text, Text>()
  for lot in saved {
    if found.has(turns_key + lot.code) { continue }
    found[turns_key + lot.code] = json.encode(Turns { moves: lot.moves, undone: lot.undone })
    if lot.is_won { found[mark_key + lot.code] = mark_text }
  }

  found
}

// Returns false if the sign has no lot.
pub fn remove(code: Str) -> Bool {
  if not @slot.value.any(lot => lot.code == code) { return false }
  @slot.change(it => it.retain(lot => lot.code != code))

  // Another tab that's removing a lot could write this one back.
  shelf.set(listing_key + code, json.encode(Listing.removed))
  true
}

pub fn read_again() { @slot.read_again() }
