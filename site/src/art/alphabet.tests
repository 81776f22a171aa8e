import ../signs/sign { Sign }

test "every sign's word can be spelled" {
  for sign in Sign.all {
    for name in sign.word.chars { expect not letter(name).is_empty() }
  }
}

test "each letter from A to Z has a shape of its own" {
  shapes = Set.of("ABCDEFGHIJKLMNOPQRSTUVWXYZ".bytes.map(name => Text(letter(Char(name)))))
  expect shapes.size == 26 and not shapes.has("")
}
