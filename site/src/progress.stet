// What the browser remembers between visits. Signs are saved by name, so that the list can change.
import storage
import ./signs/sign { Sign }

live passed = storage.slot("passed", List<Text>())
live chalk = storage.slot("chalk", true)
live sound = storage.slot("sound", true)

pub live has_sound = @sound.value
pub live shows_chalk = @chalk.value
pub live hats_eaten = Sign.all.count(sign => has_passed(sign))

pub fn has_passed(sign: Sign) -> Bool { @passed.value.has(sign.name) }

pub fn record_pass(sign: Sign) {
  @passed.change(names => if not names.has(sign.name) { names.push(sign.name) })
}

pub fn first_unpassed() -> Sign? { Sign.all.first_where(sign => not has_passed(sign)) }

pub fn set_chalk(is_on: Bool) { @chalk.set(is_on) }

pub fn set_sound(is_on: Bool) { @sound.set(is_on) }
