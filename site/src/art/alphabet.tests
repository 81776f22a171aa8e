import ../signs/sign { Sign }

test "every sign's word can be spelled" {
  for sign in Sign.all {
    for name in sign.word.chars { expect not letter(name).is_empty() }
  }
}
