import random
import ../rules/attempt { replay }
import ../rules/pictures { at, plant }
import ./samples { random_sign, scarf }

// A pink sign with no neck, written by hand.
pub fn forged_code(name: Str, drips: [Cell], moves: [Move]) -> Text {
  cells = drips.map(cell => Int(cell))
    + moves.map(move => if move is :plant(cell) { Int(cell) } else { 195 })
  "010000{name.size.hex(2)}{drips.size.hex(2)}{codec.hex(name)}{cells.map(it => it.hex(2)).join("")}"
}

test "a code that has been sent to a friend stays readable" {
  expect read_code("01020105015363617266304a18" + "c3".repeat(16)) == scarf()
  expect Gas.all.map(gas => gas.name).join(" ") == "pink blue green yellow orange violet"
}

test "a code gives back its sign, and nothing if it's cut anywhere or added to" {
  set_time_limit(120s)
  sign = random_sign(each(0..40), 8)
  code = code_of(sign)
  expect read_code(code) == sign
  for size in 0..code.size { expect read_code(code.first_bytes(size)) is none }
  for tail in ["c", "c3", "82", " "] { expect read_code(code + tail) is none }
}

test "a forged code is read only if the shop could have hung it" {
  pole = samples.pole().puzzle.solution
  expect read_code(forged_code("Pole", [at(0, 4)], pole)) is not none

  for code in [
    forged_code("", [], pole),
    forged_code("Pole 2", [], pole),
    forged_code("Telegraph", [], pole),
    forged_code("Pole", [at(0, 4), at(0, 4)], pole),
    forged_code("Pole", [at(9, -3)], pole),
    forged_code("Pole", [at(1, 4)], pole),
    forged_code("Pole", [], samples.lone_patch()),
    forged_code("Pole", [], samples.nine_patches()),
  ] {
    expect read_code(code) is none
  }

  for waits in 0..30 {
    moves = [plant(1, 4), plant(2, 4)] + List.filled(waits, Move.wait)
    expect read_code(forged_code("Pole", [], moves)) is none
  }
}

test "a damaged code gives no sign, or else one that can be won" {
  set_time_limit(120s)
  seed = each(0..20)
  var rng = random.new(seed)
  whole = bytes_of(random_sign(seed, 8))
  for _ in 0..100 {
    var bytes = copy whole
    bytes[rng.below(bytes.size)] = u8(rng.below(256))
    sign = read_code(codec.hex(bytes)) else continue
    expect sign.puzzle.judge(replay(sign.puzzle.start, sign.puzzle.solution).coat) == :hidden
  }
}
