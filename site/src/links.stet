// A link has a sign's code after its "#", which is never sent to a server.
import browser
import router
import ./game
import ./signs/code { code_of, read_code }
import ./signs/made { MadeSign }

pub var was_refused = false

pub fn link_to(sign: MadeSign) -> Text { "{window.location.origin}/#{code_of(sign)}" }

pub fn dismiss_refusal() { @was_refused = false }

// A link that's pasted into an open page changes its address without loading it again.
task receive {
  restart on router.url

  // The router's address leaves out a "#" with nothing after it, but that's a link cut short too.
  if not window.location.href.has('#') { return }
  received = read_code(router.fragment())
  @was_refused = received is none
  if received is some(sign) { game.add_and_open(sign) }

  // This makes a later reload an ordinary visit.
  router.replace("/")
}
