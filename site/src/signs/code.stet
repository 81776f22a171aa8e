// A made sign as hex digits, for links and saves. Five bytes give the format, the gas, the neck,
// and how many letters and drips there are. Then come the letters, the drips and the maker's moves.
//
// The tubes aren't written, since reading grows them again. A code that's cut short loses its last
// move, which leaves the coat unfinished.
import codec
import ../art/tubing { Gas }
import ../rules/coat { Move }
import ../rules/grid { Cell, cell_count }
import ../rules/hide { Hide }
import ./made { MadeSign, hang }

const format: u8 = 1
const wait_byte = u8(cell_count)

pub fn code_of(sign: MadeSign) -> Text { codec.hex(bytes_of(sign)) }

pub fn read_code(code: Str) -> MadeSign? {
  // It reads nothing but what `code_of` writes.
  claim if result is some(sign) { code_of(sign) == code }

  sign = try read_bytes(try codec.from_hex(code))
  if code_of(sign) == code { sign } else { none }
}

// A friend gets exactly the sign that was made.
pub proof fn a_code_gives_back_its_sign(sign: MadeSign) {
  claim read_code(code_of(sign)) == sign

  bytes_give_back_their_sign(sign)
}

proof fn bytes_give_back_their_sign(sign: MadeSign) {
  claim read_bytes(bytes_of(sign)) == sign

  bytes = bytes_of(sign)
  drips_at = 5 + sign.name.size
  moves_at = drips_at + sign.hide.drips.size
  prove bytes[drips_at..moves_at].filter_map(byte => Cell.of(byte)) == sign.hide.drips
  prove bytes[moves_at..].map(move_of) == sign.puzzle.solution
}

fn bytes_of(sign: MadeSign) -> List<u8> {
  drips = sign.hide.drips
  neck: u8 = if sign.hide.uses_neck { 1 } else { 0 }
  var bytes: List<u8> = [format, u8(Int(sign.gas)), neck, u8(sign.name.size), u8(drips.size)]
  bytes.extend(sign.name)
  bytes.extend(drips.map(cell => u8(cell)))
  bytes.extend(sign.puzzle.solution.map(byte_of))
  bytes
}

fn byte_of(move: Move) -> u8 {
  if move is :plant(cell) { u8(cell) } else { wait_byte }
}

fn move_of(byte: u8) -> Move {
  if Cell.of(byte) is some(cell) { :plant(cell) } else { :wait }
}

fn read_bytes(bytes: [u8]) -> MadeSign? {
  [_, gas, neck, letter_count, drip_count, ..] = bytes else return none
  drips_at = 5 + Int(letter_count)
  moves_at = drips_at + drip_count
  if moves_at > bytes.size { return none }

  name = try bytes[5..drips_at].utf8()
  hide = Hide(neck == 1, bytes[drips_at..moves_at].filter_map(byte => Cell.of(byte)))
  hang(name, try Gas.all.get(gas), hide, bytes[moves_at..].map(move_of))
}
