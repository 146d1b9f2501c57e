# The House at Puppy Height

This is a game about exploring one home from a growing puppy's eye level. At eight weeks old you can
crawl under the dresser, but can't manage one stair. You nose out 21 keepsakes (socks, crumbs and
warm spots) and five toys, and you sleep when you're ready to grow. Each week, up to the fourteenth,
raises the view, opens some places and closes others for good.

It's a web page written in Stet, and drawn on a 2D canvas. Stet's pages are experimental, and this
one has only been tried in Chromium. To play, run this and open http://127.0.0.1:8080.

    stet run --watch

## A first week

There are 999 houses, and a number always gives the same one. This week is in house 27.

1. On the welcome, which the question mark brings back, press **Another house**, type 27 and press
   **Move in**. You're "In your basket".
2. Press **Sniff**. The hint says "You smell a sock, 10 feet away."
3. Press **Follow**. You trot to "Under the dresser", and get a card for "The red sock".
4. Press **Sleep**. You've nothing left to outgrow, so you're only asked "Ready to grow?"
5. Press **Sleep and grow**. The morning says "Good morning! You're 9 weeks old." You no longer fit
   under the dresser, so somebody has carried you to your basket.

## How to play

Drag the view to walk, or use the arrow keys or WASD. The main buttons have keys too: F sniffs, C
moves the cushion, N sleeps, M opens the keepsake plan, and B barks, which does nothing useful.

Below, "alone" means with no cushion in the house, and "as things stand" means with the cushion
where it is now.

### Walking and finding

The house is a grid of one-foot tiles. A tile can have two spots, such as under the sofa and on top
of it. You can step to the next tile just when your height and width fit on both sides, the rise or
the drop is within your jump, and you have headroom on the way. An exact fit is enough, and every
step can be undone.

| Weeks old | 8 | 9 | 10 | 11 | 12 | 13 | 14 |
|-|-|-|-|-|-|-|-|
| Inches tall | 7 | 9 | 11 | 13 | 15 | 17 | 19 |
| Inches wide | 5 | 6 | 7 | 8 | 9 | 10 | 11 |
| Inches of jump | 3 | 5 | 7 | 10 | 13 | 16 | 19 |

Walking into something ducks under it or jumps onto it. If you can do neither, you're told its
inches and yours. That's so within 55 degrees of head-on, and at a wider angle you slide along. In a
corner between two pieces, you're told of the one that you face more.

You find a keepsake or a toy by standing or waking on it, and it stays found. Every keepsake can be
reached at some age. One that you've outgrown is drawn faded, with no glow.

### The cushion and the toys

At nine weeks you get a cushion, beside your basket. It raises one tile by 5 inches, and the usual
rule decides each step on or off. Carried, it needs 9 inches of width. It stays where it is
overnight, even in your mouth.

**Pick up** takes it while you stand on it. **Put down** lays it under your paws, but only on open
floor, which takes in rugs and ordinary doorways.

**Fetch** puts it in your mouth however far off it lies, just as if you'd picked it up, and never
moves you or finds anything. It's refused just where you couldn't then walk back to your basket.
That's on something that you need the cushion to get down from, and in or beyond a gap that's too
narrow for it, such as the cat flap. The page says which, and nothing else changes.

Weeks 9 to 13 each have a toy: the ball, the rope, the rubber duck, the slipper and the bone. It
lies on furniture that can be reached that week with the cushion, and not without, and it's put away
at the next sleep. The morning's clue gives its room and its height.

### Scents and hints

**Sniff** picks up the scent of the nearest keepsake or toy that you can walk to as things stand,
and **Follow** takes you there by the fewest feet. A scent goes when its thing is found, and after a
night, a move of the cushion or a change of house.

With nothing to smell, the hint repeats the toy's clue. If no toy is out, it says that the cushion
is in your way if you could reach a keepsake alone this week, or else that you could climb to one
from the cushion. If neither is so, it suggests a nap.

### Sleeping

You may sleep anywhere. You wake where you fell asleep if you can walk from there to your basket,
and otherwise somebody carries you to it. A grown puppy has no more nights, and its button is
**Finish**.

If a night would lose you something, you're warned first, and you may sleep anyway. The warning
names the place of each unfound keepsake that you can reach alone now and never again, and of the
week's toy if that's unfound. Where the cushion is makes no difference to it.

**Keep looking** gives the scent of the nearest thing on the warning that you can walk to as things
stand. If there's none, it gives a hint in place of any scent: that the cushion is in your way if
the warning has a keepsake, and otherwise the toy's clue. That hint isn't saved. It goes at the next
sniff, find, night, move of the cushion or change of house, or when another tab changes the game.

### The keepsake plan

The plan stripes every place with the weeks in which you can reach it alone, and leaves plain a
place that's always open. Its dots are the weeks in which only the cushion opens a tile. It has a
sheet for underneath the furniture and one for on top, and where only one side of a tile can be
reached, both show that one. You can save it as a picture.

Beside it are a shelf of keepsakes and a table of places. That table, the shelf's "Wait until", the
morning's lists and the "Opens at" that you're told when you're stopped all go by the puppy alone,
though the cushion can bring a keepsake a week or two early.

## The small print

**Keyboards.** The walking keys go by their places, so they're ZQSD on a French keyboard. Z sleeps
too, wherever it doesn't walk. A key that types a letter of a non-Latin script, as on a Russian or a
Greek keyboard, counts as the letter in its place on an American one.

**Cards.** Each find gets a card for five seconds, or for two and a half if another is waiting. A
card that goes behind a dialog, the night or another tab before it has had those two and a half is
shown again afterward. Cards aren't saved, and don't follow you to another house.

**Sound.** A sound is dropped if the browser won't play it when it happens, as during your first
drag, or if the speaker takes over half a second to wake.

**Zoom.** On a phone, a dialog can be enlarged with two fingers. While the page is enlarged, a pinch
on the view takes it back. The plan's room names are set larger there, and the furniture's can be
read by zooming in.

**Saves.** The browser keeps one game, which all its tabs share, and it comes back as it was.

- A new game is saved when the welcome is closed to play, in whatever way, unless another tab has
  saved one by then. That never loses a find or a night: if a save is damaged or removed while its
  game is still open in one tab, that game is saved again over another tab's new puppy.
- A save that can't be read, or that has no game in it, gives a new puppy, and the welcome says so.
  It's left as it is until the new game is saved.
- An earlier version's save is used only when there's no newer one at all. One from before the
  cushion opens with that beside the basket, and with earlier weeks' toys put away.
- A puppy that's saved where it can't be goes back to its basket, and a cushion goes back beside it.
- A save's age and finds are taken on trust, so one that's edited by hand can have a keepsake or a
  toy found at any age. If it has the puppy on an unfound one, that's counted with no card.
- Turning on the spot isn't saved until the puppy reaches another tile, sleeps or moves the cushion.
- If two tabs save within a few milliseconds of each other, the later save wins.
- While the browser refuses a tab's saves, that tab plays on by itself. Its game replaces the other
  tabs' once it can save again.

**Known limits.** A button ignores a tap by a second finger while the first is steering. Pressing C
about seven times a second floats the view some 8 inches above the cushion until the presses stop,
though it gets you nowhere. On a phone, the notice of a refused save covers Sleep and Bark until
it's dismissed.

## What's proved, and what's only tested

The proofs hold for any grid of tiles, and they cover the answers that the rules give. What the page
draws and says, and when it asks the rules or saves, is only tested unless it's named here.

These are proved:

- **Steps** follow their rule, with the cushion or without. The reason for a refused one has the
  true inches, which really are too much or too little.
- **A house is checked as it's built,** and the other proofs rest on that. It passes its first check
  just when every keepsake is reachable at some age, the grown puppy fits its basket, nothing is
  hidden there, and every week has some keepsake's spot in reach. It's also refused if the cushion
  could be stranded, or strand the puppy, or if a toy doesn't need it. No check or play changes a
  house.
- **The puppy is never trapped.** Whatever a save said, it fits where it is, and can walk to its
  basket and its cushion as things stand. It wakes where the rule says, and counts as carried only
  if it has moved.
- **The cushion** moves just as its rules say. Wherever it was left, it can be used to reach the
  week's toy, and there's no walk to that unless it's down.
- **Finding** follows its rule, records the puppy's age, and never changes an earlier find. A thing
  counts as outgrown or put away just when it's unfound and can never be had again, and "Wait until"
  has the next week in which the puppy alone can reach a keepsake.
- **The warning** lists just what its rule says, and a night loses nothing else that could have been
  had. It always has a lead to something on its list, which is a scent just when one can be walked
  to, and only blames a cushion that shuts off a listed keepsake.
- **The puppy only sleeps from the bedtime screen,** and only if that was given the whole list. This
  rests on Stet's experimental model of a page.
- **A scent** is picked up just when its rule says, and leads to the nearest thing by a shortest
  walk. A nap is suggested just when nothing is left to be had this week.
- **A spot's stripes and dots** are for just the right weeks, and the puppy can get to just the
  spots that they show as open, by moving the cushion if need be.
- **The saved record** gives back the same age, spot, finds, cushion and toys in the same house.
- **A key that walks** is never a command too, on any keyboard.

The compiler also checks that only the "Another house" screen can ask to move house.

These are only tested:

- **All 999 houses** pass their checks, and match fingerprints of their furniture and toys. In each,
  only an eight-week-old fits under the dresser, the stairs open at ten weeks, and the kitchen and
  the living room stay open. Every night closes some place, every morning brings a new keepsake into
  reach, and no place opens twice. A place's tiles open together, with the rules' own inches and at
  most two dots. The toys are on five different pieces, off the stairs and the keepsakes' tiles.
- **The banister** is never passed through, in any house. The rules know nothing of it, so it's
  drawn just where no puppy can jump on or off the stairs, even by the cushion. That's from the
  fifth stair up if they rise 6 inches, and else the fourth.
- **A slow model of the rules** tries the cushion on every tile of four houses, which checks what's
  open floor, and fetches it to every spot of two.
- **Movement** goes by the sizes and angles above, and Follow arrives and leaves the cushion be.
  Steering takes every allowed step in three houses. The view keeps to the puppy's tile, and a fetch
  doesn't shift or turn it.
- **The view** has the furniture, the cat flap and the cushion at the rules' inches, and no step
  takes the eye through anything, going by the middle of each tile. Each keepsake is drawn on its
  spot, and a scent's puffs start at the puppy and fade along its way.
- **The plan's picture** has every tile read back in three houses, and the screen's has a few in
  one. Its words are checked as text, its headings and weeks by their shapes too, and its key to the
  dots only by length.
- **The bedtime screen** draws its whole list and waits, on every night in three houses. The longest
  list is all in sight on a phone, upright or on its side.
- **Page tests** play one house through, and cover the hints, refusals, cards, counts, shelf, keys,
  saves and tabs. After every event, they check that the house, the scent, the hint and the warning
  belong to the game as it is then.
- **Zoom and sound** are tried in Chromium's emulation of a phone, and never on a real one.

A save outlasts a browser that's killed, which has only been tried by hand.

## The code

    stet test           # runs the tests, some of them in Chromium
    stet test --scripts # also pinches the built page and listens to it, which needs Python 3
    stet prove          # proves the claims
    stet release        # writes the site to site/dist

Six types describe a house and its puppy. `House`, `Climbs` and `Playground` each wrap the one
before, and can only be made by passing a check.

- A **`Layout`** is the bare grid. It has each spot's floor, ceiling and width, and the rule for one
  step.
- A **`House`** adds the basket and the keepsakes' spots, and knows where the puppy alone can walk
  at each age.
- **`Climbs`** adds the open floor, and knows where the cushion can be put and what that opens.
- A **`Playground`** adds the toys' spots. Other code asks it what the cushion opens.
- A **`Home`** is what the generator builds from a number. It's a playground, along with the rooms,
  furniture and place names that the page draws and words.
- A **`Game`** is one puppy in a playground, with its age, spot, cushion and finds. It's the only
  one of these that changes in play. Its own `layout` is the house as things stand.

`Home` and `Game` also keep the playground's `house` at hand, since so much goes by the puppy alone.

| Folder in site/src | What it has |
|-|-|
| rules/ | The types above but `Home`. promises.stet has the main claims about the cushion |
| home/ | The generator: rooms, furniture, named places, hiding spots and toys |
| play/ | Smooth movement, scents, hints, why the puppy was stopped, and the saved record |
| scene/ | The house as flat faces, painted from back to front through its doorways |
| plan/, art/ | The keepsake plan, and the drawings of the puppy, the keepsakes and the toys |
| page/ | The state, the views and the page tests |

In page/, session.stet holds the game and the screen. Beside it, saves.stet has saves and tabs,
nose.stet scents and hints, finds.stet cards, refusals.stet the reasons for being stopped,
frames.stet the passing of time, and nights.stet sleep. The page tests are filed by subject, and
share the helpers in site/src/visits.tests.

A saved game holds only its house's number, so a change to the generator rearranges the house around
it. If the fingerprints in home/numbers.tests stop matching, mend the generator and not the test.

The page uses Stet's look, icons, dialogs, tabs, shortcuts, tooltips, data table and zoomable
picture. It doesn't use the toasts, because a find is shown with its own drawing, and a toast's icon
goes only by its kind.
