// How things stand, in words.
import icons { Icon }
import ../commentary
import ../game
import ../preview
import ../progress
import ../rules/puzzle { Flaw }
import ../shop
import ../signs/made { max_dots }
import ../signs/place { Place }
import ../signs/sign { Sign }
import ../signs/words
import ../your_street
import ./flaws { FlawKey }

pub view Report() {
  live situation = if shop.is_open {
    shop.situation
  } else {
    commentary.situation(game.puzzle, game.history.coat, game.empty_spaces.size)
  }

  live kinds_of_flaw =
    Flaw.all.filter(flaw => game.flaws.any(cell => game.flaw_at(game.history.coat, cell) == flaw))

  <div class="report" class.flawed={not game.flaws.is_empty()} class.won={game.verdict == :hidden}>
    <p role="status">{game.notice else @situation}</p>
    if not game.flaws.is_empty() { <FlawKey flaws={@kinds_of_flaw}/> }
    match game.here {
      :shop(_) => <DotTally/>
      _ if game.verdict != :hidden => <Guidance/>
      :town(sign) => <AfterHat sign={sign}/>
      :made(sign) => if your_street.sign_after(sign) is some(next) {
        <NextSign next={:made(next)}/>
      }
    }
    if preview.step is :dot(_) { <p class="tap-again">"Tap the cell again to plant."</p> }
    if preview.step is :drip(_) { <p class="tap-again">"Tap the cell again to change it."</p> }
  </div>
}

view DotTally() {
  live limit_note = if game.is_out_of_dots { ", so there's no room for another" } else { "" }

  <p class="tally">"{game.dots.size} of {max_dots} dots planted{@limit_note}"</p>
}

// The most pressing of a hint's way back, the aimed dot's timing and the count of lit tubes.
view Guidance() {
  if game.hint is some(:rewind(turn_count)) {
    <button class="primary" on.click={game.rewind(turn_count)}>"Go back"</button>
  } else if commentary.timing_text(preview.chalked.values(), game.empty_spaces.size)
      is some(timing) {
    <p class="timing">{timing}</p>
  } else {
    <p class="tally">"{game.tubes_lit} of {game.puzzle.tubes.size} tubes lit"</p>
  }
}

view AfterHat(sign: Sign) {
  if progress.hats_eaten == Sign.all.size { <p class="finale">{words.finale}</p> }
  if (sign.next() else progress.first_unpassed()) is some(next) { <NextSign next={:town(next)}/> }
}

view NextSign(next: Place) {
  <button class="primary" on.click={game.open(next)}>
    "Next sign"<Icon name={icons.arrow_right}/>
  </button>
}
