// The signs, in the order that she comes to them.

pub table Street | title: Str {
  dry            | "Sundae Street"
  wet            | "Drip Alley"
  tall           | "The Long Stretch"
}

// The word is what's spelled out in neon beside the picture.
pub table Sign | title: Str   | word: Str | street: Street {
  lollipop     | "Lollipop"   | "SWEETS"  | :dry
  cocktail     | "Cocktail"   | "BAR"     | :dry
  ice_cream    | "Ice Cream"  | "GELATO"  | :dry
  bow_tie      | "Bow Tie"    | "TAILOR"  | :dry
  palm         | "Palm Tree"  | "MOTEL"   | :wet
  tulip        | "Tulip"      | "BLOOMS"  | :wet
  rocket       | "Rocket"     | "ARCADE"  | :wet
  fish         | "Fish"       | "CHIPS"   | :wet
  lighthouse   | "Lighthouse" | "INN"     | :tall
  note         | "Blue Note"  | "JAZZ"    | :tall
  boot         | "Boot"       | "RODEO"   | :tall
  flamingo     | "Flamingo"   | "CASINO"  | :tall
}

pub fn Sign.number(self) -> Int { Int(self) + 1 }

pub fn Sign.next(self) -> Sign? { Sign.all.get(Int(self) + 1) }
