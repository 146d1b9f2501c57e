# Reviews

Bugs 1 to 4 below have since been fixed, and so has "Keep looking". The other points for the owner
stay as they are.

## 2027-01-09, of e6dbafc

Two bugs were found, and neither loses a find or a save. A tile is given as (column, row).

**Tried in Chromium, on the built page:** every night in four houses, with a reload before each, and
the warning compared with the next morning's shelf. Also two tabs, refused and damaged saves, a
killed browser, Back, odd house numbers, dark mode, saving the picture, and whether a double tap on
Sleep could hit "Sleep anyway" at 14 screen sizes.

**Tried in throwaway tests,** for all 999 houses: random steering and cushion moves at every age,
some 21,000 scents followed to the end, walks at every degree toward a toy that's beside a keepsake,
and the steps on, off and under furniture against what's drawn there. The order of painting was
tried with the cushion on every tile of 100 houses.

### Bug 1: finding two things at once hides one, and jams Sniff

- **Input:** house 1 at 11 weeks, with nothing found. The puppy is on the cushion at (8, 9), facing
  30 degrees south of east. Sniff, and then hold the up arrow for two seconds. The puppy jumps onto
  the toy box, and cuts across a corner of the duck's tile, (10, 9), to the cracker's, (10, 10). In
  a page test, that's `visit(:eleven, at(8, 9), pi / 6.0, house: 1, cushion: :lying(at(8, 9)))`,
  `tab.click("Sniff")` and `hold(tab, "up", 2s)`.
- **Right answer:** the duck is announced, and its scent is dropped, so that Sniff can pick up the
  next. README.md says both of a find, in rules 6 and 8.
- **What it did:** the tally counts both, but only the cracker gets a card. The page still says "You
  smell a toy, 2 feet away.", though there's no toy left that week. Follow leads back to the duck's
  empty tile, and stays at "0 feet away". From then on F only switches between Follow and Stop, so
  none of the ten keepsakes in reach can be sniffed for. A reload cleared it. In the page test, the
  `tested claim` about the scent in page/session.stet fails.
- **How often:** it takes an aim within a degree or two. But a toy is beside a keepsake in 757
  houses, and in 464 a straight walk from the cushion finds both at once.

### Bug 2: the grown puppy jumps through the banister

- **Input:** house 1 at 14 weeks. Put the cushion down at (21, 16), beside the fourth stair, and
  walk east. It needs 6-inch stairs, which 496 houses have.
- **Right answer:** the puppy is stopped. It's 11 inches wide, the banister's posts are drawn 5
  inches apart, and SPEC.md has its width decide what it can squeeze through.
- **What it did:** the puppy passes through the posts, and lands on the stair at (22, 16). Walking
  west from there takes it back through them. It opens no place that was shut.

### For the owner to decide

Each of these was seen, and none is counted as a bug.

- **Fetch is sometimes refused,** though the ticket fetches from anywhere. On that toy box, C says
  "You need the cushion to get back down."
- **A damaged save loses the whole game.** One misspelled keepsake was enough. The welcome says so,
  but even Escape then saves a new puppy in another house. The old text stays in the browser under
  `puppy.unread`, and the page has no way to get it back.
- **A tab that couldn't save undoes another's progress.** One tab's saves were refused, and it said
  so. A second slept to 9 weeks. When the first could save again, the second went back to 8 weeks
  without a word.
- **The warning ignores the cushion, so "Keep looking" can lead nowhere.** In house 27 at 10 weeks,
  carry the cushion with only the porch's two keepsakes left in reach, and the rope unfound. Bedtime
  warns of all three. "Keep looking" then gives no scent, Sniff is grayed out, and the hint is only
  the rope's clue. Nothing says that the cushion shuts off the porch until the puppy meets the flap.
- **Turning on the spot isn't saved.** After a reload, the puppy faces as it did at the last save.
- **Pressing C about seven times a second floats the view** some 8 inches above the cushion, until
  the presses stop. The puppy gets nowhere by it.

## 2027-01-09, a second review, of 9bda6aa

The code is as it was above, so those two bugs stand. This review looked elsewhere, and found two
more. Both need a touch screen, and neither loses a find or a save. They were seen on the built
page, in Chromium's emulation of a 390 by 760 phone, and not on a real one.

**Tried in Chromium:** pinches and second fingers, the sound's level, a drag that ends on a panel or
in a dialog, Caps Lock, a held Enter, and the keys after a dialog closes. Also the layout at 125
window sizes, sorting the table, tapping a zoomed plan, 24 views from nooks and furniture, full and
blocked storage, and four minutes of random play, which logged no error and leveled off at 14 MB.

**Tried in throwaway tests:** 7,360 scents in 120 houses, followed at 40 to 360 frames a second with
random steering and cushion moves in between. None got stuck. Each kind of reason for being stopped
in 12 houses was read too.

### Bug 3: zooming in on a dialog leaves the game stuck zoomed in, with its buttons off the screen

- **Input:** house 27 at 8 weeks, with nothing found. Tap Sleep. Spread two fingers over the
  warning, just above "Keep looking", until it's twice the size. Tap "Keep looking".
- **Right answer:** the game can be played on. Either it's back at its own size, or a pinch takes it
  there, as one does while a dialog is open.
- **What it did:** the screen shows a quarter of the view, and no button at all, so there's no
  Sniff, Sleep, plan or help. Pinching, swiping and double-tapping neither zoom out nor pan.
  **A reload keeps the zoom.** Opening the address afresh cleared it, with the game intact.
- **Where else:** the welcome, the morning and the shelf do the same. Which buttons stay in sight
  depends on where the fingers were.

### Bug 4: the first drag's sounds are held back, and then all play at once

- **Input:** open a saved game with the sound on, so that there's no welcome to tap. It's house 27
  at 10 weeks, at (18, 21) and facing north. Make the first touch a drag upward, and hold it until
  the puppy is on the landing. Let go, and then drag down to step back onto the stairs.
- **Right answer:** that step makes one hop's sound. Hops that the browser wouldn't play before are
  past, and stay unheard.
- **What it did:** the nine hops up are silent, and then sound together with the tenth. The output
  peaks at 1.17, which is past full scale. That's ten times the 0.117 of the same step when the
  screen was tapped first.

### For the owner to decide

Each of these was seen, and none is counted as a bug.

- **Where a piece has only one side to reach, both of the plan's sheets show it.** In house 27, "On
  top" has the dresser in the 8-week color with the red sock on it, and stripes the crib for 10 to
  13 weeks, though neither can ever be climbed. "Underneath" stripes the solid toy box. Pointing
  gives the true place, but the saved picture has only its headings.
- **A button ignores a tap while another finger steers.** Fetch did nothing until the walking finger
  was lifted and it was tapped again.
- **Two notices cover things on a phone.** The one about a refused save lies over Sleep and Bark
  until it's dismissed. At 360 by 561, a toy's clue overlaps the sofa's inches by 25 pixels.
