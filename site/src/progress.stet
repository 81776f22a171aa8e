// What the browser remembers between visits. Signs are saved by name, so that the list can change.
import json { Json }
import storage
import ./signs/sign { Sign }

data Passed { signs: List<Text> = [] }
Passed is Json

live passed = storage.slot("passed", Passed {})
live chalk = storage.slot("chalk", true)
live sound = storage.slot("sound", true)

pub live has_sound = @sound.value
pub live shows_chalk = @chalk.value
pub live hats_eaten = Sign.all.count(sign => has_passed(sign))

pub fn has_passed(sign: Sign) -> Bool { @passed.value.signs.has(sign.name) }

pub fn record_pass(sign: Sign) {
  @passed.change(it => if not it.signs.has(sign.name) { it.signs.push(sign.name) })
}

pub fn first_unpassed() -> Sign? { Sign.all.first_where(sign => not has_passed(sign)) }

pub fn set_chalk(is_on: Bool) { @chalk.set(is_on) }

pub fn set_sound(is_on: Bool) { @sound.set(is_on) }
