# Nothing Here but Signs

This is a puzzle game for a web browser. A runaway giraffe has flattened herself against a neon
sign, and you grow her a coat that matches it. Get it right, and her keeper splashes past and she
eats his hat. There are twelve signs, and a shop where you can make your own and send them to
friends.

## Starting it

With Stet installed, run this in the project's folder, and open http://127.0.0.1:8080.

    stet run --watch

Stet's pages are experimental, and this one has been tried only in Chromium.

## Winning the first sign

Her hide is a grid of cells. On each turn, you either wait or plant a **dot** in a cell. A dot grows
into a **patch** of fur, which spreads one cell up, down, left and right on every later turn. Where
two patches meet, they stop and leave a glowing **seam**.

A **tube** is a line of the sign's neon that shows through her hide. The tubes cut the grid into
parts, and each part is a **space** that needs one dot. You hide her by covering every cell, with
seam on all the tubes and nowhere else. At later signs, some cells have a **drip** of rain, which
holds a patch back for a turn.

The game opens at the Lollipop, which has one tube, down column 7. Columns and rows are counted from
1, at the top left.

1. Click column 3, row 5, to plant the first dot.
2. Click column 10, row 5. This dot is a turn later, so it goes one cell closer to the tube.
3. Press **Let it grow**, which waits turn after turn.

The patches meet on the tube, and she's hidden on turn 9. The page says "A perfect match. Nothing
here but signs!"

A patch on a tube, or a seam off one, is a **flaw** that will get her spotted. You can always
**Undo**, or ask for a **Hint**. Undone turns stay **faded** in the timeline, ready to redo. Before
you plant, spots and stars **preview** the next step, and **chalk** marks on the tubes say whether
your dot would be early, late or on time.

## What's proved

`stet prove` proves these rules for every coat and every move. "Next to" means sharing a side. Some
signs run up her neck, whose two edges are joined.

Growing:

- A dot can go on any bare, dry cell that isn't next to a patch, and nowhere else. It starts as a
  patch of one cell. A wait is allowed for as long as any cell is uncovered.
- Each turn, every bare, dry cell next to a patch is covered, and nothing spreads further. A drip
  holds growth back for exactly one turn.
- A cell that two patches reach at once becomes seam. Patches that meet head on, with no such cell
  between them, each leave a cell of seam, and a patch leaves one in front of a new dot. Seam forms
  nowhere else, and two patches never touch.
- Those rules allow just one next coat. They favor no direction and no patch, so a coat that's
  mirrored, turned or slid grows the same way, as long as the same cells stay next to each other.

Winning and losing:

- Patches and seams never change once they've grown, so no flaw can be grown out.
- A coat wins exactly when it has seam on every tube and patch on the rest of her hide, however it
  was grown. Each space then holds just one patch.
- She's spotted exactly when a flawed coat has stopped growing, even if its seams have walled in
  bare cells. Until then, each wait changes a flawed coat.
- The chalk never marks a cell that's already covered.

Going back:

- Going back to any turn restores that turn's coat, and keeps every later turn, faded. If no dot has
  been moved since, redoing them gives exactly the coats that were there.
- Making the same move as the next faded turn redoes it. A wait in place of a faded dot, or a dot in
  place of a faded wait, drops all the faded turns. A refused move changes nothing.
- Planting the next faded dot somewhere else moves it, and changes only that turn.
- A redo plays each faded turn under its own number and in its own cell, and loses none. It stops
  early just when the coat refuses a turn, or she's hidden or spotted.
- Reopening a game never shifts a faded turn to another number or cell.

Made signs:

- Every made sign can be won, whether it came from the shop, a link or a save. Its tubes are exactly
  the seams of a fully covered coat that has some seam.
- The code in a link or a save gives back exactly the sign that was made. That no other text passes
  for a sign is checked each time a code is read.

The proofs cover nothing else, and they don't rule out a crash.

## What's only tested

`stet test` checks these on examples and on random games.

- **Each of the twelve signs** can be won, by its written solution and by following hints on the
  page. Once there's a dot, waiting ends the game.
- **Hints** at the twelve give a move toward a win, or else the shortest way back to one. They're
  compared with a separate, unproved search, which lists all 382 wins that begin with a dot, and
  likewise at 30 random made signs. At 80, following hints wins even if their search gets no tries.
- **The chalk's** counts come true in those wins, or at made signs in a sample of them, and it calls
  none of their dots early or late. After any first dot, filling the other spaces on time wins. Its
  verdict on a last dot is checked at the twelve and at 300 made signs. Checksums pin the twelve's
  hints and chalk.
- **The preview** shows the next step, with nothing solid over it, and a press takes that step in
  random mixes of keys, mouse and finger. The board is read back, cell by cell, through each of the
  twelve's solutions and a random game at each.
- **The pictures** of the twelve and of 1,000 made signs have one region for each space, and no tube
  covers the middle of another cell. At the twelve and 100 of those, no two patches are drawn
  touching. The tests paint the paths themselves, with a copy of the style sheet's widths.
- **Undo, redo and moved dots** on the page agree with a plain model, and a reload or a change of
  sign loses no turn.
- **The shop** hangs a finished coat with its drips and neck, and allows no ninth dot. Its
  highlighted button never costs a dot.
- **Saves and links** follow the rules below, even if they're damaged or cut short, or two tabs add,
  play and remove signs at once.
- **The rest of the page** has tests of its controls, its getaways and its fit on screens from 320
  to 1280 pixels wide.

The scenery, and the colors and sizes of the marks and the glass, have only been looked at. Nobody
has listened to the sound, and the message for a link that couldn't be copied is untested.

## The finer rules

### Controls

- On a touch screen, tap to aim and tap again to plant. On a keyboard, aim with the arrows and plant
  with Enter. W waits, G grows, Z undoes, Y redoes, R starts over and H hints, in a Latin layout.
  Ctrl or Cmd+Z undoes too, and with Shift it redoes.
- Tabbing to **Wait** or **Let it grow**, or pointing the mouse at either, previews a wait. The aim
  keeps its place, and is previewed again when you leave the button or go back to the board.
- While those buttons have the preview, a tap or Enter on the board only brings the dot back. While
  a dot or a drip has it, Enter or Space on them only brings the wait back. The next press acts.
- W, G, a click and a tap on a button act at once. To preview their wait, aim at a covered cell.
- **Let it grow** stops at the first flaw. Its waits redo or drop faded turns like any others.
- **Redo** plays the next faded turn, and pressing a faded turn plays up to and including it. If a
  faded dot has no room, the page says which, and you can move it or go back. Nothing can be redone
  while she's hidden or spotted, or the shop's coat is covered.

### What's drawn

- A cross marks a patch on a tube, and a triangle a seam off one.
- A seam that's two cells thick is one broad tube, which is clear glass until it's lit.
- Tubes and seams run all the way to her outline. A scrap of hide at the side of her neck isn't a
  space of its own.
- She licks the keeper's hat off on Sundae Street, he slips in Drip Alley, and a gust lifts him up
  to her on the Long Stretch. At a made sign he wears a paper hat, and it's the gust if the sign
  uses her neck, or else the slip if it has drips, or else the lick.
- A light high-contrast theme can hide the tubes.

### Hints and chalk

- Hints, chalk and the preview go by the played turns, and take no notice of faded ones.
- A hint builds on your own dots, and says if they can't win. Its search tries up to 50,000 / N dots
  after turn N, not counting waits while nothing grows. If it runs out, it looks from the turn
  before, and in the end follows the sign's own solution, so it may go back further than it needs
  to.
- The chalk doesn't say whether the other empty spaces can still be filled, so a dot is only "on
  time so far" unless it's in the last of them. You can turn the chalk off under **Rules**.
- A last dot that would win in the same cell after some waits is never called late, and if it's
  called early, that's by the fewest waits. Any other dot is timed tube by tube, which doesn't
  promise a win.
- The chalk gives no verdict on a tube that a later dot might save, or for a space that's walled in
  or about to be.

### The shop and Your street

- The shop opens from **Signs**. It takes up to eight dots, and has no tubes, flaws, chalk, hints or
  keeper.
- While no turn is played, you can set and clear drips, and choose whether her neck is used. Either
  change drops the faded turns, and giving up her neck clears the drips on it.
- While a dot is faded there, **Let it grow** isn't highlighted, and **Redo** is if it can be
  pressed.
- **Hang it** makes a sign of a covered coat that has some seam, with the drips as they were at the
  start. You pick a color, and a name of one to eight letters, A to Z in either case, which is
  listed as typed and spelled in neon capitals.
- **Your street** lists made signs after the twelve, oldest first, and they play like the twelve. A
  win marks the sign's tile, and isn't one of the twelve hats.
- Signs with the same tubes, drips and neck are the same, so hanging or receiving one again opens
  the one that's there, unchanged.
- Removing a sign takes its turns and its mark too. If it's open, the game goes to where a new visit
  would. Another tab that has it open can play on, but saves nothing.
- **Copy link** copies and shows an address that holds the whole sign. Opening it adds the sign to
  Your street, and a later reload is an ordinary visit. A link to anything that the shop couldn't
  have hung gets "That link isn't a sign." The maker's moves are in the link, in hex. The page shows
  them only as hints, but anyone can decode them.

### Saving

- Any sign can be played at any time. The browser remembers the hats, your settings, the shop's
  work, and each sign's turns, played and faded. A sign that's left won opens bare.
- A visit picks up where you played last, if there are turns there or the shop has been set up, or
  else at the first hat that she hasn't eaten.
- If two tabs play in the same place, the one that moved last is remembered. The twelve share one
  save, so a move at one can go unsaved until the next if another tab moves within a few
  milliseconds. One of two hats that are won at once can be lost in the same way.
- Whatever the timing, one tab never drops a made sign that another has added, or brings back one
  that it has removed.
- If the browser won't save Your street, the page says so, and tries again at the next move there.
- A damaged made sign is left out, or opens bare if only its turns are damaged, and costs no other.
  A save that has the whole street under the one key "street" opens too.

## The code

The page is HTML and SVG, written in Stet. `stet release` writes it to site/dist. In site/src:

| | |
|-|-|
| rules/ | The grid, growth, judging, undo, redo, chalk and hints, with no vars or views |
| signs/ | The twelve signs' plans and words, made signs and their codes, and the places she can be |
| art/ | Paths and poses, as plain functions |
| app.stet, views/ | The page, its stage, board and controls, each beside its styles |
| game.stet | Where she is, and the turns that she has taken |
| preview.stet | The aim, the step that's previewed, and what a press does |
| shop.stet | Setting up her hide, and hanging a sign |
| keys.stet, links.stet | Shortcuts, and links that arrive |
| commentary.stet, sound.stet | What's said and heard |
| progress.stet, turns.stet | What's saved, and the form in which a game's turns are passed to it |
| your_street.stet, street_keys.stet, shelf.stet | Saved made signs, their keys, and the storage under them |
| old_street.stet | Reading a street that's under one key |

Each .tests file is named for the code or the rule that it checks. Page tests share player.tests,
and the others share rules/playing.tests, rules/pictures.tests and signs/samples.tests. The search
in rules/all_wins.tests, the painter in art/tracing.tests and the model in going_back.tests are kept
apart from the code that they check.

The page uses Stet's look, icons, dialogs and shortcuts, and leaves out four parts that might have
fit. storage.records loads only after the page opens, and has the browser ask before a quick reload.
extra/undo forgets steps past a limit, and doesn't list them for the timeline. Toasts would go away
while a hint or a flaw still applies, or before a bad link's notice was read, and tooltips would
cover the cells beside the aim.
