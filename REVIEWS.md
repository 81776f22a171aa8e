# Reviews

## 2027-01-08, at 0d9ea54

One small bug, in the chalk at made signs. Places are (column, row), as the page names them.

### Bug: at a made sign, the chalk can call an early dot late

In the shop, turn on **Use her neck**. Plant at (5, 8), (12, neck row 3), (10, neck row 2) and
(11, 2), wait twice, plant at (13, 1), let it grow, and hang it. Or open the page with
`#010001010041ad323d65c3c35ac3c3c3c3`. At that sign, plant the same first four dots, and aim at
(13, 1), which is the last empty space.

| Turn | The page says | If it's planted | The right answer |
|-|-|-|-|
| 5 | "A dot here would be 1 turn late.", and +1 at (13, 2) | Spotted | 2 turns early |
| 6 | "A dot here would be 1 turn early." | Spotted | The same |
| 7 | "A dot here would be right on time." | Hidden | The same |

README.md says that the chalk tells whether the aimed dot would be early, late or on time. On turn 5
the player only has to wait, and is told that the moment has passed. A dot can't be late, and then
early a turn afterward. Giving no verdict would also be fair, as README.md allows in places.

Two more, with no neck or drips. In each, grow and hang the coat, and then replay it at the sign.

- Plant at (6, 7), (13, 5), (3, 5), (9, 4) and (4, 1), wait, and plant at (8, 1). On turn 6, (8, 1) is
  called "1 turn late". It's 1 turn early, since it loses then and wins on turn 7.
- Plant at (5, 6), (7, 6), (3, 5) and (10, 4), wait four times, and plant at (13, 7). On turn 7,
  (13, 7) is called "1 turn early", and it's 2. On turn 8 its one mistimed mark is +1, at (12, 8),
  though it's still early. It wins on turn 9.

It's rare. At 44 of 14,000 random made signs, some last dot was called late when only a later turn
would win. That never happened at the twelve, and no last dot that lost was called "right on time".

### For the owner to decide

README.md allows each of these, but a player could be hurt by them.

- **The highlighted button drops the dots that moving has just kept.** In the shop, plant at (2, 5),
  (7, 1), (12, 5) and (7, 9), press turn 1, and plant at (3, 5). **Let it grow** is highlighted, and
  Redo isn't. Pressing it drops the three faded dots for good. Should it stop at a faded dot, or
  should Redo be the one that's highlighted?
- **An old tab overwrites the shop's work.** Plant one dot in the shop, and three more in a second
  tab. The first tab still shows one, even after **Open the shop**. Wait there, and a reload of the
  second has lost the three, with no warning. Should the shop pick up the newer work?
- **The chalk is silent on a dot that loses, in a space that's about to be walled in.** Open
  `#010101060052616e646f6dab855271c3c3c3c3c3c3c3c3c3c35b`, plant at (3, 8), (4, 5), (5, 1) and
  (10, 3), and wait. A dot at (1, 2) gets no verdict and no red preview, and goes on to bury a tube.
  A turn later it gets none either, and wins. Should the first be called early?

### What else was tried, and held

- **The built page in Chromium, against a separate model of the rules.** 89 random sessions, of 2,670
  steps, in the shop and at linked signs with drips and necks. They moved 242 dots, and mixed in
  undo, redo, the timeline and reloads. The patches, drips, turns and verdicts always agreed.
- **Hints,** by calling the rules directly. Following them won from six random starts at each of
  9,400 made signs of up to eight dots, and the slowest took 82 ms in a native build. At 1,500 more,
  neither a hint nor the chalk objected to any of the maker's moves.
- **Links** that were cut short, padded, doubled, in capitals, badly escaped, 400 KB long, or that
  repeated a dot. Each was refused. One with a query before it opened.
- **Full storage,** where the page says that it couldn't save. Keys in the naming dialog, with
  capitals, and after the focused button is disabled. A name of eight Ws.
- **Twelve screens,** from 320 by 568 to 2560 by 700. Every cell could be pressed, her neck's too.
  The unlit tubes were looked at in seven made signs.
- **Six slips in a copy of the code,** to check what README.md calls proved. `stet prove` refused
  two. It passed the other four, which only the tests caught: dropping a save's played turns,
  refusing to hang a good coat, allowing a ninth dot, and leaving the drips off a made sign.

Firefox, Safari, a screen reader and the sound weren't tried.

## 2027-01-08, a second look, at ab5f9e1

Two more bugs, both at made signs and both seen in Chromium. Neither changes which coats win. The
code is the same as in the review above, so its bug and its questions are still open.

### Bug: at a corner of her flank, the tube stops short, and two patches are drawn touching

In the shop, plant at (10, 7) and (3, 2), let it grow, and hang it. Or open the page with
`#0100000300476170a55dc3c3c3c3c3c3c3c3c3`.

- **The right answer:** the seam parts the two patches all the way to her outline, and the sign's
  tube closes off its two spaces. SPEC.md says that where patches meet they leave a glowing seam, and
  README.md that two patches never touch.
- **What the page does:** the seam ends at (2, 8). From there to her outline, the two browns lie
  against each other with nothing between them. At the sign, the tube has an open end with about a
  cell of hide beyond it, so the picture shows one space while the page says "2 spaces need a dot."

Thin tubes do it too. Plant at (3, 3) and (1, 2), let it grow, and hang it. The sign is one short
stroke, through (1, 3) and (2, 2), that seems to enclose nothing. The space that needs the second dot
is the single cell (1, 2), and a friend who's sent the sign has little chance of seeing it.

It's common. 983 of 3,000 random made signs had such a gap at one corner or more. None of the twelve
has one.

### Bug, rare: a link's sign can be lost while another tab is growing

Open `#0100000400506f73748588c3c3c3c3c3c3c3c3c3`, plant at (1, 2), and press **Let it grow**. While
it grows, open a link to a new sign in a second window. It depends on timing, so it takes many tries.

- **The right answer:** the new sign is in Your street, and saves its turns. README.md says that
  opening a link adds it, and nobody removed it.
- **What the page does:** the sign opens and plays, with no warning, but it isn't in the saved
  street and its turns aren't saved. After a reload it's gone, and the address no longer holds it.

That happened in 1 of 120 tries in a new tab, and in 3 of 310 with the link pasted into an open one.
Both tabs counted as visible. It never happened in 120 tries with the first tab at rest.

### For the owner to decide

- **A light high-contrast theme hides the tubes.** With forced colors, the Cocktail's unlit tubes are
  black on her dark hide, and the timeline's dots differ from its waits by little but bold type.
  Should the board and the timeline keep their own colors?
- **The letter keys need a Latin layout.** The W key, sent as a Russian keyboard sends it, did
  nothing. Should the keys go by their place there?

### What else was tried, and held

- **The chalk and hints, in wins other than the maker's,** by calling the rules directly. In 361,000
  wins at 23,000 made signs of up to five dots, no dot was called early or late, and no hint went
  back. At 6,300 signs of up to eight dots, all 128,000 games of dots that were called on time won.
- **The ticket's moved dots,** in cases 1 to 4 and 6, by mouse and by touch, and case 7's glass.
- **The drawn tubes** at 1,200 linked signs, against a separate model. The right cells were marked as
  tubes, and no tube was drawn over the middle of any other cell.
- **Large saves.** With 500 signs in Your street, or 2,000 turns at a sign, nothing took a second.
- **The browser.** Back and Forward after a link, going back to the page after another tab has
  saved, presses during a slow load, a double click on a tile, keys under Signs and Rules,
  blocked storage, and reduced motion.
- **Gaps that README.md names.** Copy link works on a plain http address, and says so when it fails.
  The outcry covers no cell at the twelve or at a made sign, on eleven screens. Notes are sent to the
  speakers for a dot, growth and a win, and none while muted.

Firefox, Safari and a screen reader weren't tried, and nobody has listened to the sound.
