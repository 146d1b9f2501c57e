# Reviews

## 2027-01-09, of e6dbafc

Two bugs were found, and neither loses a find or a save. A tile is given as (column, row).

**Tried in Chromium, on the built page:** every night in four houses, with a reload before each, and
the warning compared with the next morning's shelf. Also two tabs, refused and damaged saves, a
killed browser, Back, odd house numbers, dark mode, saving the picture, and whether a double tap on
Sleep could hit "Sleep anyway" at 14 screen sizes.

**Tried in throwaway tests,** for all 999 houses: random steering and cushion moves at every age,
some 21,000 scents followed to the end, walks at every degree toward a toy that's beside a keepsake,
and the steps on, off and under furniture against what's drawn there. The order of painting was
tried with the cushion on every tile of 100 houses.

### Bug 1: finding two things at once hides one, and jams Sniff

- **Input:** house 1 at 11 weeks, with nothing found. The puppy is on the cushion at (8, 9), facing
  30 degrees south of east. Sniff, and then hold the up arrow for two seconds. The puppy jumps onto
  the toy box, and cuts across a corner of the duck's tile, (10, 9), to the cracker's, (10, 10). In
  a page test, that's `visit(:eleven, at(8, 9), pi / 6.0, house: 1, cushion: :lying(at(8, 9)))`,
  `tab.click("Sniff")` and `hold(tab, "up", 2s)`.
- **Right answer:** the duck is announced, and its scent is dropped, so that Sniff can pick up the
  next. README.md says both of a find, in rules 6 and 8.
- **What it did:** the tally counts both, but only the cracker gets a card. The page still says "You
  smell a toy, 2 feet away.", though there's no toy left that week. Follow leads back to the duck's
  empty tile, and stays at "0 feet away". From then on F only switches between Follow and Stop, so
  none of the ten keepsakes in reach can be sniffed for. A reload cleared it. In the page test, the
  `tested claim` about the scent in page/session.stet fails.
- **How often:** it takes an aim within a degree or two. But a toy is beside a keepsake in 757
  houses, and in 464 a straight walk from the cushion finds both at once.

### Bug 2: the grown puppy jumps through the banister

- **Input:** house 1 at 14 weeks. Put the cushion down at (21, 16), beside the fourth stair, and
  walk east. It needs 6-inch stairs, which 496 houses have.
- **Right answer:** the puppy is stopped. It's 11 inches wide, the banister's posts are drawn 5
  inches apart, and SPEC.md has its width decide what it can squeeze through.
- **What it did:** the puppy passes through the posts, and lands on the stair at (22, 16). Walking
  west from there takes it back through them. It opens no place that was shut.

### For the owner to decide

Each of these was seen, and none is counted as a bug.

- **Fetch is sometimes refused,** though the ticket fetches from anywhere. On that toy box, C says
  "You need the cushion to get back down."
- **A damaged save loses the whole game.** One misspelled keepsake was enough. The welcome says so,
  but even Escape then saves a new puppy in another house. The old text stays in the browser under
  `puppy.unread`, and the page has no way to get it back.
- **A tab that couldn't save undoes another's progress.** One tab's saves were refused, and it said
  so. A second slept to 9 weeks. When the first could save again, the second went back to 8 weeks
  without a word.
- **The warning ignores the cushion, so "Keep looking" can lead nowhere.** In house 27 at 10 weeks,
  carry the cushion with only the porch's two keepsakes left in reach, and the rope unfound. Bedtime
  warns of all three. "Keep looking" then gives no scent, Sniff is grayed out, and the hint is only
  the rope's clue. Nothing says that the cushion shuts off the porch until the puppy meets the flap.
- **Turning on the spot isn't saved.** After a reload, the puppy faces as it did at the last save.
- **Pressing C about seven times a second floats the view** some 8 inches above the cushion, until
  the presses stop. The puppy gets nowhere by it.
