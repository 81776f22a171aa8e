// Where she can be, and what's different at each place.
import ../art/hats { Hat, hat_at }
import ../art/tubing { Gas, main_gas }
import ../rules/hide { Hide }
import ../rules/puzzle { Puzzle }
import ./code { code_of }
import ./made { MadeSign, max_dots }
import ./plans { puzzle_of }
import ./sign { Sign, Street }
import ./words

pub type Place = town(sign: Sign) | made(sign: MadeSign) | shop(hide: Hide)

pub const shop_id = "shop"

pub fn Place.id(self) -> Text {
  match self {
    :town(sign) => sign.name
    :made(sign) => code_of(sign)
    :shop(_) => shop_id
  }
}

pub fn Place.puzzle(self) -> Puzzle {
  match self {
    :town(sign) => puzzle_of(sign)
    :made(sign) => sign.puzzle
    :shop(hide) => Puzzle { start: hide.bare_coat(), tubes: [], solution: [] }
  }
}

// The shop has no tubes to match, so nothing is judged there.
pub fn Place.is_judged(self) -> Bool { self is not :shop(_) }

pub fn Place.dot_limit(self) -> Int? {
  if self is :shop(_) { max_dots } else { none }
}

pub fn Place.gas(self) -> Gas {
  match self {
    :town(sign) => main_gas(sign)
    :made(sign) => sign.gas
    :shop(_) => :pink
  }
}

pub data Brief { address: Text, title: Text, tip: Text }

pub fn Place.brief(self) -> Brief {
  match self {
    :town(sign) => Brief {
      address: "{sign.street.title} · {sign.number()} of {Sign.all.size}",
      title: sign.title,
      tip: words.tip(sign),
    }
    :made(sign) => Brief { address: "Your street", title: sign.name, tip: words.made_tip }
    :shop(_) => Brief { address: "Your street", title: "The shop", tip: words.shop_tip }
  }
}

// What the keeper wears and says, and the street whose gag costs him his hat.
pub data Encounter { hat: Hat, remark: Text, outcry: Text, gag: Street }

pub fn Place.encounter(self) -> Encounter? {
  match self {
    :town(sign) => Encounter {
      hat: hat_at(sign),
      remark: words.remark(sign),
      outcry: words.outcry(sign),
      gag: sign.street,
    }
    :made(sign) => Encounter {
      hat: :paper_hat,
      remark: words.made_remark,
      outcry: words.made_outcry,
      gag: street_like(sign.hide),
    }
    :shop(_) => none
  }
}

fn street_like(hide: Hide) -> Street {
  if hide.uses_neck { :tall } else if hide.drips.is_empty() { :dry } else { :wet }
}
