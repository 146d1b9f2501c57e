# The House at Puppy Height

Explore one home from a growing puppy's eye level. At eight weeks old you can crawl under the
dresser, but can't manage one stair. Nose out 21 keepsakes (socks, crumbs and warm spots), and sleep
when you're ready to grow. Each week, up to the fourteenth, raises the view, opens some places and
closes others for good. From nine weeks you have a cushion to climb on, and five toys that need it.

It's a web page written in Stet, and drawn on a 2D canvas. Stet's pages are experimental, and this
one has only been tried in Chromium.

    stet run --watch    # serves it at http://127.0.0.1:8080
    stet test           # runs the tests, some of them in Chromium
    stet test --scripts # also pinches the built page and listens to it, which needs Python 3
    stet prove          # proves the claims
    stet release        # writes the site to site/dist

## How to play

- **Walk** by dragging the view, or with the arrow keys or WASD (ZQSD on a French keyboard). Walking
  into something ducks under it or jumps onto it. If you can do neither, you're told its inches and
  yours. That's so within 55 degrees of head-on, and at a wider angle you slide along. In a corner
  between two pieces, you're told of the one that you face more.
- **Sniff** (F) picks up the scent of the nearest keepsake or toy that you can walk to as things
  stand. Press it again to follow that.
- **Fetch** (C) puts the cushion in your mouth, however far off it lies. The same button is **Pick
  up** while you stand on it, and **Put down** lays it under your paws. Each of them drops a scent.
- **Sleep** (N, or Z where that key doesn't walk) makes you a week older. If that would lose you
  something, you're warned first, and **Keep looking** points you to it.
- **Bark** (B) does nothing useful.
- **The keepsake plan** (M) stripes every place with the weeks in which it can be reached. It can be
  saved as a picture, and has a shelf of keepsakes and a table of places beside it. On a phone, the
  rooms' names are set larger, and the furniture's can be read by zooming in. Where only the top or
  only the underneath of a tile can be reached, both of the plan's sheets show that one.

Each find gets a card, for five seconds, or for two and a half if another is waiting. A card that
goes behind a dialog, the night or another tab before it has had those two and a half is shown again
afterward. Cards aren't saved, and don't follow you to another house.

On a phone, a dialog can be enlarged with two fingers. While the page is enlarged, a pinch on the
view takes it back.

A sound is dropped if the browser won't play it when it happens, as during your first drag, or if
the speaker takes over half a second to wake.

A key that types a letter of a non-Latin script, as on a Russian or a Greek keyboard, counts as the
letter in its place on an American one.

There are 999 houses, and a number always gives the same one. To choose another, press the question
mark. The browser keeps one game, which all its tabs share.

| Weeks old | 8 | 9 | 10 | 11 | 12 | 13 | 14 |
|-|-|-|-|-|-|-|-|
| Inches tall | 7 | 9 | 11 | 13 | 15 | 17 | 19 |
| Inches wide | 5 | 6 | 7 | 8 | 9 | 10 | 11 |
| Inches of jump | 3 | 5 | 7 | 10 | 13 | 16 | 19 |

## The cushion and the toys

At nine weeks you get a cushion, beside your basket. It raises one tile by 5 inches, and the usual
rule decides each step on or off. It only goes down on open floor, which takes in rugs and ordinary
doorways. Carried, it needs 9 inches of width. It stays where it is overnight, even in your mouth.

Fetching never moves you or finds anything. You're never trapped either, so it's refused just where
you couldn't walk back to your basket with the cushion in your mouth. That's on something that you
need it to get down from, and in or beyond a gap that's too narrow for it, such as the cat flap. The
page says which, and the cushion and any scent stay as they were.

Weeks 9 to 13 each have a toy: the ball, the rope, the rubber duck, the slipper and the bone. It
lies on furniture that can be reached that week with the cushion, and not without, and is put away
at the next sleep. The morning gives its room and its height, and bedtime names its place.

With nothing to smell, the hint repeats that clue. Once the toy is found, it says that the cushion
is in your way if the puppy alone could reach a keepsake this week, or else that you could climb to
one from the cushion. If neither is so, it suggests a nap.

"Keep looking" gives the scent of the nearest thing on the warning that you can walk to as things
stand. If there's none, its hint is that the cushion is in your way if the warning has a keepsake,
and otherwise the toy's clue. That hint replaces any scent, and isn't saved. It goes at the next
sniff, find, night, move of the cushion or change of house, or when another tab changes the game.

The plan's stripes are those of the puppy alone, and its dots are the weeks in which only the
cushion opens a tile. "Opens at", the shelf's "Wait until", the morning's lists and the table of
places go by the puppy alone too, though the cushion can bring a keepsake a week or two early.

A save from before the cushion opens with it beside the basket, and with earlier weeks' toys put
away. A cushion that's saved where it can't be goes back beside the basket as well.

## The rules, and what's proved

The rules see a house as a grid of one-foot tiles. A tile can have two spots, such as under the sofa
and on top of it. Below, "alone" means with no cushion in the house, and "as things stand" means
with the cushion where it is now.

The proofs hold for any such grid, and for the answers that the rules give. What the page draws and
says, and when it asks the rules or saves, is only tested, unless a rule says otherwise.

1. **Access is decided in whole inches.** A step to the next tile is allowed just when the puppy's
   height and width fit on both sides, the rise or the drop is within its jump, and it has headroom
   on the way. An exact fit is enough.
   - Proved: that rule, and that the cushion only adds 5 inches to its own tile, or needs 9 of width
     when it's carried. The reason that the rules give for a refused step has the true inches, and
     they really are too much or too little for the puppy.
   - Only tested: the table of sizes above, that the view keeps to the puppy's tile, the angles at
     which it jumps or slides, and when a refusal blames or suggests the cushion. Also that the
     furniture, the cat flap and the cushion are drawn with the rules' inches, and that no step
     takes the puppy's eye through anything that's drawn. Both go by the middle of each tile.
   - Only tested, for all 999 houses: the puppy never passes through the banister. The rules know
     nothing of it, so it's drawn just where no puppy can jump on or off the side of the stairs,
     even by the cushion. That's from the fifth stair up if they rise 6 inches, and else the fourth.
2. **Every keepsake is reachable at some age.** This is checked whenever a house is built.
   - Proved: that check is right. It passes just the houses in which that holds, the grown puppy
     fits its basket, nothing is hidden in the basket, and every week has some keepsake's spot in
     reach. Neither the check nor playing changes a house.
   - Only tested: that the generator finds such a house, for all 999, and that each keepsake is
     drawn on its own spot.
3. **The puppy is warned before it loses an unfound keepsake or toy.** The player may sleep anyway.
   - Proved: the warning's list has just the week's toy if it's unfound, and each unfound keepsake
     that the puppy alone can reach now and never again. Where the cushion is makes no difference.
     A night loses nothing else that could have been had, with the cushion or without. A grown puppy
     has no more nights, and so no warning. The puppy only sleeps from the bedtime screen, and only
     if that screen was given the whole list. That last proof rests on Stet's experimental model of
     a page.
   - Proved of "Keep looking": a warning always has a scent or a hint for something on its list.
     It's a scent just when one of them can be walked to, and the cushion is only blamed when it
     shuts off a keepsake on the list.
   - Only tested: that the screen draws its whole list and waits for an answer, for every night in
     three houses, and that the longest list is all in sight on a phone, upright or on its side.
     Also that the page shows that scent or hint, and when the hint goes.
4. **The puppy is never trapped, and never loses its cushion.**
   - Proved: it always fits where it is, and can walk to its basket and to its cushion as things
     stand, even if a save had it somewhere else. By moving the cushion if need be, it can get to
     just the spots that the plan has as open that week, whether plain, striped or dotted.
   - Proved of sleeping: it wakes where it fell asleep if it can walk from there to its basket.
     Otherwise it wakes in its basket, and only then counts as having been carried there.
   - Proved of the cushion: "Pick up" works just when the puppy is on it, and "Put down" just on
     open floor. A step or a night leaves it lying where it was, or still in the mouth.
   - Proved of fetching: it works just when the cushion is lying down and the puppy could carry it
     from its own spot to the basket, and otherwise changes nothing. It never changes the puppy's
     spot, age, finds or toys. A fetched cushion is the same as one that's picked up.
   - Those proofs rest on a check of each house as it's built: the basket is never walled in, and no
     tile that the cushion can be put on would strand it or the puppy.
   - Only tested: that all 999 houses pass those checks and keep the kitchen and the living room
     open, which tiles are open floor, and that steering takes every step that the rules allow, in
     three houses. Also that a fetch doesn't shift or turn the view, that the cushion is then gone
     from where it lay, and the reason that's given for a refused one.
5. **The plan colors every place by the ages at which it can be reached.**
   - Proved: a spot's colors are for just the weeks in which the puppy alone can walk to it from
     the basket. One that's always open is plain instead. Its dots are for just the other weeks in
     which the puppy can get there by putting the cushion down somewhere.
   - Only tested: grouping tiles into places, for all 999 houses, and painting them. Every tile of
     the saved picture is read back in three houses, and a few of the plan on the screen in one. The
     picture's words are checked as text, and its headings and weeks by their shapes in it too. Its
     key to the dots is only checked for its length.
6. **A keepsake is found by standing on it, and stays found.**
   - Proved: the puppy never stands on an unfound one. A step finds what's there and nothing else,
     at the puppy's present age, and no step or sleep changes an earlier find. A save that puts the
     puppy on a keepsake finds it too. A keepsake counts as outgrown just when it's unfound and can
     never be reached again, and the week to wait for is the next in which the puppy alone can.
   - Only tested: the shelf, the tally, that every find gets its card, that an outgrown keepsake is
     drawn faded and with no glow, and that the warning and the ending count no keepsake twice.
7. **Each toy can be had in its week, wherever the cushion was left, and never without it.**
   - Proved: in any game in that week, the puppy can walk to its cushion, carry it to some open
     floor, and walk from it to the toy. There's no walk to the toy unless the cushion is down. A
     house's toys are checked for that whenever it's built. A toy is found just by standing or
     waking on it in its week, stays found, and counts as put away just when it's been missed.
   - Only tested: that all 999 houses have their toys on five different pieces, off the stairs and
     the keepsakes' tiles, and the clues, drawings, cards and counts.
8. **A scent leads to the nearest keepsake or toy by the fewest feet.**
   - Proved: a sniff picks up a scent just when something that's sniffed for can be walked to as
     things stand, and it picks the nearest. The scent leads there by a shortest walk, while the
     house, the week and the cushion stay the same. The hint is a nap just when no toy or keepsake
     is left to be had this week, with the cushion or without.
   - Only tested: that Follow gets there and leaves the cushion be, the hint's words, and that the
     puffs of one scent start at the puppy and fade along its way. Also that the page drops a scent
     when its thing is found, or after a night, a move to another house or a change to the cushion.
9. **A saved game comes back as it was, in the same house.**
   - Proved: the record that's saved gives back the same age, spot, finds, cushion and toys, given
     the same house.
   - Only tested: writing and reading it in the browser, the order of the finds, and tabs that share
     it. That a number always gives the same house and toys is tested against fingerprints of all
     999.

It's also proved that a key that walks is never a command too, on any keyboard. Which command a key
gives is only tested. And the compiler checks that only the "Another house" screen can ask to move
house.

Also tested for all 999 houses: only an eight-week-old fits under the dresser, the stairs open at
ten weeks, every night closes some place, every morning brings a new keepsake into reach, no place
opens twice, and each place's inches are the rules' own. A slow model of the rules tries the cushion
on every tile of four houses, and a fetch from every spot of two. Page tests play one house from
start to end, and check after every event that the house, the scent, the hint and the warning
belong to the game as it is then. That isn't proved.

The scripts in test/ play the built page in Chromium's emulation of a phone. One zooms in on each
dialog and pinches back out, and the other listens for sounds that come late or too loud. Neither
has been tried on a real phone.

A save that can't be read, or that has no game in it, gives a new puppy, and the welcome says so.
It's left as it is until the new game is saved. An earlier version's save is used only when there's
no newer one at all.

A new game is saved when the welcome is closed to play, in whatever way, unless another tab has
saved one by then. Closing the welcome never loses a find or a night: if a save is damaged or
removed while its game is still open in one tab, that game is saved again over another tab's new
puppy. All of this is only tested.

A save outlasts a browser that's killed, which has only been tried by hand. Saves have these limits:

- A save's age and finds are taken on trust, so one that's edited by hand can have a keepsake or a
  toy found at any age. If it has the puppy on an unfound one, that's counted with no card.
- Turning on the spot isn't saved until the puppy reaches another tile, sleeps or moves the cushion.
- If two tabs save within a few milliseconds of each other, the later save wins.
- While the browser refuses a tab's saves, that tab plays on by itself. Its game replaces the other
  tabs' once it can save again.

The brief left two things open, which are decided like this. The puppy won't jump down further than
it can jump back up, so every step can be undone. And it may sleep anywhere, since somebody carries
it to its basket if it would be stuck.

## Known limits

- A button ignores a tap by a second finger while the first is steering.
- Pressing C about seven times a second floats the view some 8 inches above the cushion, until the
  presses stop. The puppy gets nowhere by it.
- On a phone, the notice of a refused save covers Sleep and Bark until it's dismissed.

## The code

| In site/src | |
|-|-|
| rules/ | Sizes, steps, reach, the cushion, finding and sleeping. promises.stet has the main claims about the cushion |
| home/ | The generator: rooms, furniture, named places, hiding spots and toys |
| play/ | Smooth movement, scents, hints, why the puppy was stopped, and the saved game |
| scene/ | The house as flat faces, painted from back to front through its doorways |
| plan/, art/ | The keepsake plan, and the drawings of the puppy, the keepsakes and the toys |
| page/ | The state, the views and the page tests |

A saved game holds only its house's number, so a change to the generator rearranges the house around
it. If the fingerprints in home/numbers.tests stop matching, mend the generator and not the test.

The page uses Stet's look, icons, dialogs, tabs, shortcuts, tooltips, data table and zoomable
picture. It doesn't use the toasts, because a find is shown with its own drawing, and a toast's icon
goes only by its kind.
