# Nothing Here but Signs

A giraffe is out on the town, and the keeper's umbrella is coming round the corner. She flattens
herself against a neon sign, and you grow her a coat whose seams match its tubes. Get it right, and
he splashes past and she eats his hat. There are twelve signs, and twelve hats, and a shop where you
can grow signs of your own and send them to friends.

It's a web page of HTML and SVG, written in Stet. Stet's pages are experimental, and this one has
been tried only in Chromium.

    stet run --watch    # serves it at http://127.0.0.1:8080
    stet test           # runs the tests
    stet prove          # proves the claims
    stet release        # writes the site to site/dist

## Playing

Click a cell to plant a dot, or press **Wait**. Either way, every older patch spreads a step. Spots
and stars preview the next step, and chalk marks on the tubes say whether the dot that you're aiming
would be early, late or on time for the patches that you've planted. They don't say whether the
empty spaces can still be filled in time, so a dot is only "on time so far" unless it's in the last
of them, where it's "right on time". A **Hint** does say, and it builds on your own dots. You can
turn the chalk off under **Rules**. Once each space has a dot, **Let it grow**.

A cross marks a buried tube, and a triangle a stray seam. A seam that's two cells thick is drawn as
one broad tube, which is clear glass until it's lit, so the grid shows through. Tubes and seams run
all the way to her outline, so two patches are never drawn touching, and a sign's picture shows as
many spaces as the page counts. A scrap of hide at the side of her neck isn't a space of its own.

Each street has its own getaway: she licks his hat off on Sundae Street, he slips in Drip Alley, and
a gust lifts him up to her on the Long Stretch.

On a touch screen, tap to aim and tap again to plant. On a keyboard, aim with the arrows and plant
with Enter. W waits, G grows, Z undoes, Y redoes, R starts over and H hints. Ctrl or Cmd+Z undoes
too, and with Shift it redoes. The letter keys need a Latin layout. A light high-contrast theme can
hide the tubes.

Tabbing to **Wait** or **Let it grow**, or pointing the mouse at either, previews a wait. The aim
keeps its place, and its dot is previewed again when you leave the button or go back to the board.
While a button is previewing its wait, a tap or Enter on the board only brings the dot back, and the
next one plants it. Likewise, while a dot or a drip is previewed, Enter or Space on either button
only brings the wait back, and the next press acts. W, G, a click and a finger's tap act at once, so
to preview W, G or a tap, aim at a covered cell.

Every way of going back keeps the turns that it undoes, and the timeline shows them faded. **Redo**
plays the next one, and pressing a faded turn plays up to and including it. A move that's the same
as the next undone turn redoes it, even if it's a wait of Let it grow. A wait in place of a faded
dot, or a dot in place of a faded wait, drops them all, and a refused move changes nothing. Hints,
chalk and the preview take no notice of undone turns.

**To move a dot,** go back until it's the next faded turn, and plant it somewhere else. The new dot
takes that turn, and the old one is forgotten. The later turns stay faded, each with its own number
and cell, and a redo plays them on the new coat.

The new coat may have no room for one of them. A redo then plays the turns before it, and stops. It
never skips or shifts a turn, and the rest stay faded, through a reload too. If a faded dot's cell
is covered, or about to be, the page says which dot it is, and you can move that one too, or go back
and make room. If she's hidden or spotted, or the shop's coat is covered, with turns still faded,
they can't be redone until you go back.

Any sign can be played at any time. The browser remembers the hats that she has eaten, your
settings, and each sign's turns, played and undone. A sign that's left won opens bare, with nothing
to redo. A visit picks up at the sign that you played last if it has turns of either kind, or else
at the first hat that she hasn't eaten. If two tabs play the same sign, it's the one that moved last
that's remembered, and that's so in the shop too.

## Making signs

**The shop** opens from **Signs**, on a hide with no tubes. While no turn is played, you can set and
clear drips, and choose whether her neck is used. Either change drops any undone turns, and giving
up her neck clears the drips on it. Turns work as at any sign, but a ninth dot is refused, and there
are no flaws, chalk, hints or keeper. While any dot is faded, **Let it grow** isn't highlighted,
since it could drop that dot, and **Redo** is if it can be pressed. The shop keeps its work, and a
visit picks up there if that's where you played last.

Once every cell is covered and there's some seam, **Hang it** makes a sign whose tubes are those
seams, with the drips as they were at the start. You pick its color, and a name of one to eight
letters, A to Z, in either case. The name is listed as you typed it, and spelled in neon capitals.

**Your street** lists those signs after the twelve, oldest first. Each plays, saves and resumes like
the twelve, with hints and chalk. A win marks its tile, and doesn't count among the twelve hats.
Signs with the same tubes, drips and neck are the same sign, so hanging or receiving one again opens
the one that's there, unchanged. Removing a sign takes its turns and its mark too. If it's open, the
game goes to where a new visit would. Another tab that has it open can play on, but saves nothing.
The keeper wears a paper hat here. The getaway is the Long Stretch's if the sign uses her neck, or
else Drip Alley's if it has drips, or else Sundae Street's.

A sign stays in Your street until you remove it. Whatever the timing, nothing that's done in one tab
drops a sign that another has received or hung, or brings back one that it has removed. If the
browser won't save the street, the page says so, and tries again at the next move there. The twelve
share one save, so a move at one of them can go unsaved until the next, if another tab moves within
a few milliseconds. The same goes for two hats that are won at once.

**A hint's search has a limit.** It tries up to 50,000 dots after turn 1, and 50,000 / N after turn
N, not counting waits while nothing grows. If it runs out, it looks from the turn before, and in the
end falls back on the maker's own moves. So it may go back further than it needs to, but following
hints still wins. At a sign that was bred to be slow, a hint took 0.6 seconds in Chromium.

**The chalk has limits too.** A dot in the last empty space that would win in the same cell after
some waits is never called late. If it's called early, that's by the fewest waits that it needs. Any
other dot is timed tube by tube, so those numbers don't promise a win. The chalk gives no verdict on
a tube that a later dot might still save, or for a space that's walled in, or about to be.

**Copy link** copies and shows an address that holds the whole sign. Opening it adds the sign to
Your street, and a later reload is an ordinary visit. A link that's cut short, or that holds
anything the shop couldn't have hung, gets "That link isn't a sign." A damaged saved sign is left
out, or opens bare if only its turns are damaged, and costs no other. A link holds the maker's
moves, in hex, since they're what shows that it can be won. The page doesn't show them, except as
hints, but they're no secret from someone who decodes it.

## The rules, and how they're checked

These rules are **proved**, for every coat and every move. "Next to" means sharing a side, and the
two edges of her neck are joined.

Growing:

- A dot can go on any bare, dry cell that isn't next to a patch, and nowhere else. It starts as a
  patch of one cell. A wait is allowed for as long as any cell is uncovered.
- Each turn, every bare, dry cell next to a patch is covered, and nothing spreads further than that.
- A drip holds growth back for exactly one turn.
- A cell that two patches reach at once always becomes seam. Patches that meet head on, with no such
  cell between them, each leave a cell of seam, and a patch leaves one in front of a new dot. Seam
  forms nowhere else, and two patches never touch.
- Growth is fully predictable: those rules allow just one next coat, and that's the one that grows.
- Growth favors no direction and no patch. A coat that's mirrored, turned or slid grows the same
  way, as long as the same cells stay next to each other.

Winning and losing:

- Patches and seams never change once they've grown. The only flaws are buried tubes and stray
  seams, and none can be grown out.
- A coat wins exactly when it has seam on every tube and patch on the rest of her hide, however it
  was grown. Each space between the tubes then holds just one patch.
- She's spotted exactly when a flawed coat has stopped growing, even if its seams have walled in
  bare cells. Until then, each wait changes a flawed coat.
- The chalk never marks a cell that's already covered.

Going back:

- Going back to any turn restores that turn's coat, and keeps every later turn, faded. A refused
  move changes nothing.
- If no dot has been moved since, redoing those turns gives exactly the coats that were there.
  Making the same move as the next faded turn is a redo. A wait in place of a faded dot, or a dot in
  place of a faded wait, drops them all.
- Moving a dot changes that one turn. The turns before it keep their moves and their coats, and the
  ones after it keep their numbers and their cells.
- A redo plays each faded turn under its own number and in its own cell, and loses none. It stops
  early just when the coat refuses a turn, or she's hidden or spotted.
- Reopening a game never shifts a faded turn to another number or cell. That a reload keeps all your
  turns is only tested.

Made signs:

- Every made sign can be won, whether it came from the shop, a link or a save. Its tubes are exactly
  the seams of a fully covered coat that has some seam. It's only tested that a finished coat can be
  hung, that its sign has the shop's drips and neck, and that it has no more than eight dots.
- The code in a link or a save gives back exactly the sign that was made. That no other text passes
  for a sign is checked each time a code is read.

The proofs stop there. They don't cover the twelve signs' plans, the hints, what the chalk says,
storing and fetching saves and links, or how the page uses these rules and draws them. Nor do they
rule out a crash.

These are **only tested**:

- Each of the twelve has a solution. The tests replay the one that's written in its plan, and also
  win all twelve on the page by following the hints. Reading a plan is only tested too.
- Once there's a dot, waiting ends the game, in random games at every sign. The page then takes no
  more turns.
- The preview shows the next step, and the board then shows that step. Both are read back, cell by
  cell, at every turn of each sign's solution and of a random game at each sign, and nothing solid
  is drawn over the preview or a drip. Their colors and sizes aren't checked.
- The pictures of the twelve, and of 1,000 random made signs, have a region for each space and no
  other, and no tube covers the middle of another cell. At the twelve and 100 of those, no two
  patches touch on any turn of the solution. The tests paint the paths themselves, with a copy of
  the style sheet's widths.
- A press takes the step that was previewed, in random mixes of Tab, arrows, mouse and finger. That
  includes Enter and Space after the mouse has moved away from the focus.
- At the twelve, a hint is a move toward a win if there is one, and otherwise the shortest way back
  to one. A search that shares only the rules with the hints lists all 382 wins that begin with a
  dot. The hints are compared with it at every turn of every win, after every first dot, one move
  off each planned solution, and after random strays. That search isn't proved. It looks for one dot
  in each space, and a second, separate search found the same number of wins at each sign.
- In those wins, the chalk's counts come true, and no dot is called early or late. Wherever and
  whenever the last dot of a planned solution goes, it's called on time just when it wins. After
  any first dot, filling the other spaces with dots that are called on time always wins.
- The twelve have the hints and chalk that they had before the shop. Checksums pin the hints along
  every win, and the chalk for every aim in random games.
- At 80 random made signs of up to eight dots, following hints wins after a random start, even if
  the search is given no tries at all. At 30 of up to five dots, the hints agree with the search for
  all wins, the chalk's counts come true in a sample of those wins, no dot of theirs is called early
  or late, and filling every later space on time wins.
- At 300 random made signs, after the maker's other dots, the chalk on every last dot that could win
  by waiting gives the fewest waits, or no verdict.
- A code that's cut short anywhere isn't a sign. Which names are allowed, which signs are the same,
  and what's kept when a save is damaged, or is of an older kind, are tested by examples.
- Two tabs receive, play and remove signs at random, each before it has heard of the other's save.
  The street keeps just the right signs, in order and with their turns.
- Undo, redo and the timeline go to the right turn, and a reload or a change of sign loses no turn,
  played or undone, even one that a moved dot has left no room for. Random sessions on the page, and
  random moves of dots, are compared with a plain model.
- In random sessions in the shop, pressing the highlighted button never costs a dot.
- The buttons fit across screens from 320 to 1280 pixels wide, with their labels inside them, and
  the keeper's outcry covers no cell, at two of the signs.
- The rest of the page: the controls, touch, the getaways, the shop and saving.

The scenery, and the unlit glass in its six colors, have only been looked at, and nobody has listened
to the sound. What the page says when copying a link fails is untested, since the test browser always
copies.

## The code

In site/src:

| | |
|-|-|
| rules/ | The grid, growth, judging, undo, redo, chalk and hints, with no vars or views |
| signs/ | The twelve signs' plans and words, and made signs and their codes |
| art/ | Paths and poses, as plain functions |
| views/ | The stage, the board and the controls, each beside its styles |
| game.stet, links.stet | The state of play, and links that arrive |
| progress.stet, your_street.stet, shelf.stet | What's saved |

The page uses Stet's look, icons, dialogs and shortcuts. It leaves out four parts that might have
fit. storage.records loads only after the page opens, and has the browser ask before a quick reload.
extra/undo forgets steps past a limit, and doesn't list them for the timeline. Toasts would go away
while a hint or a flaw still applies, or before a bad link's notice was read, and tooltips would
cover the cells beside the aim.
