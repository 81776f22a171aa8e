// What the browser remembers between visits. Signs are saved by name, so that the list can change.
import storage
import ./signs/sign { Sign }

live passed = storage.slot("passed", List<Text>())

pub live hats_eaten = Sign.all.count(sign => has_passed(sign))

pub fn has_passed(sign: Sign) -> Bool { @passed.value.has(sign.name) }

pub fn record_pass(sign: Sign) {
  @passed.change(names => if not names.has(sign.name) { names.push(sign.name) })
}

pub fn first_unpassed() -> Sign? { Sign.all.first_where(sign => not has_passed(sign)) }
