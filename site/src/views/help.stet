import widgets/dialog
import widgets/shortcuts
import ../keys
import ../progress
import ../rules/puzzle { Flaw }
import ./flaws { FlawKey }

pub view Help(on.close) {
  <dialog.Dialog class="help" aria-label="How to play" on.close={on.close()}>
    <header class="row">
      <h2>"How to hide a giraffe"</h2>
      <button class="ghost end" on.click={on.close()}>"Close"</button>
    </header>
    <p>
      "Cover her in patches, with a seam on every tube and nowhere else. Any coat that does it wins, and the keeper won't arrive until it has finished growing."
    </p>
    <ul>
      <Rule title="Each turn, plant a dot or wait.">
        "Every older patch spreads one cell up, down, left and right. Small spots show where, and a star shows a seam that's about to light."
      </Rule>
      <Rule title="Look before you wait.">
        "Aiming at a covered cell previews a wait. So does tabbing to Wait, or pointing the mouse at it."
      </Rule>
      <Rule title="Move a dot, and keep the turns after it.">
        "Press its turn in the timeline, and plant it somewhere else. The later turns stay faded, and Redo plays them on the new coat, stopping at any dot that has no room. A wait in place of a faded dot, or a dot in place of a faded wait, drops them all."
      </Rule>
      <Rule title="Ties become seam.">
        "So does any cell where two patches would touch. Patches that are a turn out of step leave a seam two cells thick."
      </Rule>
      <Rule title="Think of each tube as a mirror.">
        "Dots face each other across it, and each turn later means one cell closer."
      </Rule>
      <Rule title="Drips hold growth back a turn.">"You can't plant on one."</Rule>
      <Rule title="Her neck is round.">
        "A patch that leaves one side comes back on the other."
      </Rule>
      <Rule title="Chalk counts for you.">
        "A number on a tube is the turns until a patch gets there. As you aim, ✓ is on time, +1 is a turn late, and −1 is a turn early."
      </Rule>
    </ul>
    <FlawKey flaws={Flaw.all}/>
    <h3>"Make your own"</h3>
    <ul>
      <Rule title="The shop is under Signs.">
        "Before the first turn, you can set drips and use her neck. Then grow a coat from up to eight dots."
      </Rule>
      <Rule title="Hang it.">
        "Once every cell is covered and there's some seam, give it a color and a name. Its seams become the tubes of a sign in Your street, where you can play it or remove it. A win there earns a mark, and isn't one of the twelve hats."
      </Rule>
      <Rule title="A broad tube is two cells thick.">
        "It lights when two patches reach its two sides on the same turn."
      </Rule>
      <Rule title="Copy link sends a sign to a friend.">
        "They get the same sign, and aren't shown your dots."
      </Rule>
    </ul>
    <label>
      <input
        type="checkbox"
        role="switch"
        checked={progress.shows_chalk}
        on.change={progress.set_chalk(checked)}
      />
      "Show chalk marks"
    </label>
    <p>
      "On a touch screen, tap to aim and tap again to plant. On a keyboard, aim with the arrows and plant with Enter."
    </p>
    <shortcuts.Sheet commands={keys.turn_keys}/>
  </dialog.Dialog>
}

view Rule(title: Str, children: view()) {
  <li><strong>"{title} "</strong>children()</li>
}
