# The House at Puppy Height

Explore one home from a growing puppy's eye level. At eight weeks old you can crawl under the
dresser, but can't manage one stair. Nose out 21 keepsakes (socks, crumbs and warm spots), and sleep
when you're ready to grow. Each week, up to the fourteenth, raises the view, opens some places and
closes others for good.

It's a web page written in Stet, and drawn on a 2D canvas. Stet's pages are experimental, and this
one has only been tried in Chromium.

    stet run --watch    # serves it at http://127.0.0.1:8080
    stet test           # runs the tests, some of them in Chromium
    stet prove          # proves the claims
    stet release        # writes the site to site/dist

## How to play

- **Walk** by dragging the view, or with the arrow keys or WASD. Walking into something ducks under
  it or jumps onto it. If you can do neither, you're told its inches and yours.
- **Sniff** (F) picks up the scent of the nearest keepsake in reach. Press it again to follow that.
- **Sleep** (Z) makes you a week older. **Bark** (B) does nothing useful.
- **The keepsake plan** (M) stripes every place with the weeks in which it can be reached. It can be
  saved as a picture, and has a shelf of keepsakes and a table of places beside it.

There are 999 houses, and a number always gives the same one. To choose another, press the question
mark. The browser keeps one game, which all its tabs share.

| Weeks old | 8 | 9 | 10 | 11 | 12 | 13 | 14 |
|-|-|-|-|-|-|-|-|
| Inches tall | 7 | 9 | 11 | 13 | 15 | 17 | 19 |
| Inches wide | 5 | 6 | 7 | 8 | 9 | 10 | 11 |
| Inches of jump | 3 | 5 | 7 | 10 | 13 | 16 | 19 |

## The rules, and what's proved

The rules work on a grid of one-foot tiles, each with room for one space above another. They're in
site/src/rules, and their claims are proved for any such grid.

1. **Access is decided in whole inches.** A step to the next tile is allowed just when the puppy's
   height and width fit on both sides, the rise or the drop is within its jump, and it has headroom
   on the way. An exact fit is enough. Proved. That the furniture is drawn with those same inches,
   and that the view moves where the rules have the puppy, is only tested.
2. **Every keepsake is reachable at some age.** This is checked whenever a house is built, and it's
   proved that no house gets through without it. That the generator always finds such a house is
   tested, for all 999.
3. **The puppy is warned before it outgrows an unfound keepsake.** It's proved that the list for the
   warning has just the unfound keepsakes that are in reach now and never again, that sleep is
   refused unless it's given all of them, and that sleeping loses no other. That the page shows the
   list before it passes it on is only tested. The player may sleep anyway.
4. **The puppy never wakes up trapped.** It's proved that it always fits where it is, and can walk
   to its basket and to everywhere that's open that week, even after a damaged save. It wakes where
   it fell asleep if that's still so, and otherwise in its basket. That the basket isn't itself
   walled in is tested, for all 999 houses.
5. **The plan colors every place by the ages at which it can be reached.** It's proved that the ages
   found for a tile are just those at which there's a walk to it from the basket. Grouping tiles
   into places and painting them is only tested.

Also tested for all 999 houses: only an eight-week-old fits under the dresser, the stairs open at
ten weeks, every night closes some place, and every morning brings a new keepsake into reach. Page
tests play one house from start to end, and read back the figures, the lists and some of the pixels.
No test listens to the sounds or looks at the scent's puffs, and the saved picture is only tested to
be a PNG.

The brief left two things open, which are decided like this. The puppy won't jump down further than
it can jump back up, so every step can be undone. And it may sleep anywhere, since somebody carries
it to its basket if it would be stuck.

## The code

| In site/src | |
|-|-|
| rules/ | Sizes, steps, reach, finding and sleeping, with their claims |
| home/ | The generator: rooms, furniture, named places and hiding spots |
| play/ | Smooth movement, scents, why the puppy was stopped, and the saved game |
| scene/ | The house as flat faces, painted from back to front through its doorways |
| plan/, art/ | The keepsake plan, and the drawings of the puppy and the keepsakes |
| page/ | The state, the views and the page tests |

A saved game holds only its house's number, so a change to the generator rearranges the house around
it.

The page uses Stet's look, icons, dialogs, tabs, shortcuts, data table and zoomable picture. It
doesn't use the toasts, because a find is shown with its own drawing, and a toast's icon goes only
by its kind.
