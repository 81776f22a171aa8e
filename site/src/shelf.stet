// Texts that the browser saves under a key each. It has no lock on its storage, so a tab that saved
// them all together could undo what another had saved a moment before.
import storage

const prefix = "street/"

pub var texts = read_all()

// Whether there's a refused text that the player has yet to be told of.
pub var has_failed = false

// The keys whose texts the browser has refused, each with what it had there at the time.
var unsaved = Map<Text, Text?>()

live other_tabs = storage.watch(prefix, on.outside_change: read_again())

fn read_all() -> Map<Text, Text> {
  var found = Map<Text, Text>()
  for key in Storage.keys(:local) {
    name = key.strip_prefix(prefix) else continue
    if Storage.get(:local, key) is some(text) { found[name] = text }
  }

  found
}

// An unsaved text lasts for this visit, unless another tab has since changed its key.
pub fn read_again() {
  var found = read_all()
  @unsaved.retain((key, was) => found.get(key) == was)
  for key, _ in @unsaved { found[key] = @texts[key] }
  @texts = found
}

pub fn set(key: Str, text: Str) {
  was_unsaved = @unsaved.has(key)
  @texts[key] = text
  @unsaved[key] = Storage.get(:local, prefix + key)
  save()

  // While anything is refused, the player is told once for each key, and not after every move.
  if not @unsaved.is_empty() and not was_unsaved { @has_failed = true }
}

pub fn remove(key: Str) {
  _ = Storage.set(:local, prefix + key, none)
  _ = @texts.swap_remove(key)
  _ = @unsaved.swap_remove(key)
  save()
}

// What was refused before is tried again, since there may be room now. If it all fits, there's
// nothing left to tell the player.
fn save() {
  for key in @unsaved.keys() {
    if Storage.set(:local, prefix + key, @texts[key]) { _ = @unsaved.swap_remove(key) }
  }

  if @unsaved.is_empty() { @has_failed = false }
}

pub fn dismiss_failure() { @has_failed = false }
