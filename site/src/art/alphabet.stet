// Letters bent from a single tube, each 4 wide and 6 high.

pub table letter(name: Char) -> Str {
  'A'  => "M0 6V2A2 2 0 0 1 4 2V6M0 3.8H4"
  'B'  => "M0 2.8H2.2A1.4 1.4 0 0 0 2.2 0H0V6H2.4A1.6 1.6 0 0 0 2.4 2.8"
  'C'  => "M3.9 1.4A2 2 0 0 0 0 2V4A2 2 0 0 0 3.9 4.6"
  'D'  => "M0 0V6H1.5Q4 6 4 3T1.5 0Z"
  'E'  => "M3.8 0H.2V6H3.8M.2 3H3"
  'F'  => "M3.8 0H.2V6M.2 3H3"
  'G'  => "M3.8 1.2A2 2 0 0 0 0 2V4A2 2 0 0 0 4 4V3.3H2.3"
  'H'  => "M0 0V6M4 0V6M0 3H4"
  'I'  => "M2 0V6M.6 0H3.4M.6 6H3.4"
  'J'  => "M1.6 0H3.8V4.1A1.9 1.9 0 0 1 0 4.1"
  'K'  => "M.2 0V6M3.8 0L.2 3.6M1.4 2.4L4 6"
  'L'  => "M.4 0V6H3.8"
  'M'  => "M-.2 6V0L2 3.8L4.2 0V6"
  'N'  => "M0 6V0L4 6V0"
  'O'  => "M0 2A2 2 0 0 1 4 2V4A2 2 0 0 1 0 4Z"
  'P'  => "M.2 6V0H2.2A1.75 1.75 0 0 1 2.2 3.5H.2"
  'Q'  => "M0 2A2 2 0 0 1 4 2V4A2 2 0 0 1 0 4ZM2.4 4.4L4.2 6.3"
  'R'  => "M0 6V0H2.2A1.7 1.7 0 0 1 2.2 3.4H0M2.2 3.4L4 6"
  'S'  => "M3.7 .9C2.8 -.6 .2 -.1 .2 1.5C.2 3.4 3.9 2.5 3.9 4.5C3.9 6.2 1 6.6 .1 5"
  'T'  => "M0 0H4M2 0V6"
  'U'  => "M0 0V4A2 2 0 0 0 4 4V0"
  'V'  => "M0 0L2 6L4 0"
  'W'  => "M-.4 0L.6 6L2 2L3.4 6L4.4 0"
  'X'  => "M0 0L4 6M4 0L0 6"
  'Y'  => "M0 0L2 3.2L4 0M2 3.2V6"
  'Z'  => "M0 0H4L0 6H4"
  else => ""
}
