@import "stet/look";

/* Each part's rules for small screens come just after its own, and go by these sizes:

     narrow     860 pixels wide or less
     phone      620 pixels wide or less
     short      560 pixels high or less
     sideways   520 pixels high or less, and at least 560 wide
     upright    a phone that isn't sideways

   A window can be several of these at once. Where two of them would arrange the same thing, one
   query leaves the other out, so that neither has anything to undo. */

@palette { color: #b8502f; gray: warm }

:root {
  --paper: #fff8ea;
  --shade: #f4e6cb;
  --blush: #f3d9cf;
  --stitch: #e2d1b3;
  --ink: #43292b;
  --soft-ink: #7a5a50;
  --radius: 14px;
  --font-heading: "Iowan Old Style", "Palatino Linotype", Palatino, Georgia, serif;
  --edge: clamp(8px, 1.6vw, 18px);
  --hud-button: 48px;
  --hud-gap: 8px;
}

h1, h2, h3 { font-family: var(--font-heading); letter-spacing: 0 }
body { background: #cf9a5c; color: var(--ink); overflow: hidden }

main.light { color: var(--ink) }

.panel {
  background: var(--paper);
  border-radius: var(--radius);
  box-shadow: 0 2px 0 #43292b26, 0 6px 20px #43292b2e;
}

/* The view */

#view, .vignette { position: fixed; inset: 0; width: 100%; height: 100%; max-width: none }
#view { touch-action: none; cursor: grab; user-select: none }
#view:active { cursor: grabbing }

/* The view may be all that's in sight of an enlarged page, so a pinch on it has to undo that. */
#view.zoomed { touch-action: pinch-zoom }

.vignette {
  pointer-events: none;
  background: radial-gradient(ellipse at 50% 48%, #ffe9b000 45%, #4d233399 130%);
  opacity: 0.6;
  transition: opacity 0.4s, background-color 0.4s;
}
.vignette.under { opacity: 1; background-color: #2e163022 }

.stick, .stick div { border-radius: 50%; pointer-events: none }
.stick {
  position: fixed;
  display: grid;
  place-items: center;
  width: 130px;
  height: 130px;
  margin: -65px;
  border: 3px solid #fff8eaaa;
  background: #43292b22;
}
.stick div { width: 46px; height: 46px; background: #fff8eadd }

/* The panels in the top corners */

.tag {
  position: fixed;
  top: var(--edge);
  left: var(--edge);
  padding: 10px 16px 12px;
  pointer-events: none;
}
.tag h2 { margin: 0 0 4px; font-size: 1.45rem }

.sizes { display: flex; gap: 18px; margin: 0 }
.sizes dt {
  color: var(--soft-ink);
  font-size: 0.72rem;
  letter-spacing: 0.06em;
  text-transform: uppercase;
}
.sizes dd { margin: 0; font-weight: 700; white-space: nowrap }

.corner { position: fixed; top: var(--edge); right: var(--edge); padding: 8px }
.corner button {
  display: grid;
  gap: 2px;
  width: 190px;
  margin-bottom: 4px;
  padding: 4px;
  border-radius: 8px;
  font: italic 0.95rem var(--font-heading);
  text-align: center;
  justify-content: stretch;
}
.corner .marker { scale: 0.6 }

.tally {
  display: flex;
  justify-content: space-around;
  gap: 4px;
  margin: 0;
  padding: 0;
  list-style: none;
  font-size: 0.9rem;
  font-weight: 700;
}
.tally li { display: flex; align-items: center; gap: 3px; margin: 0 }
.tally .figure { width: 20px; height: 20px }

/* Narrow */
@media (width <= 860px) {
  .tag { padding: 8px 12px }
  .tag h2 { font-size: 1.2rem }
  .sizes { gap: 12px }
  .corner { padding: 4px 6px 6px }
  .corner button { width: 96px; margin: 0 auto 2px; padding: 2px }
  .corner button > span { display: none }
  .corner .marker { scale: 0.45 }
  .tally { display: grid; grid-template-columns: auto auto; gap: 0 5px; font-size: 0.8rem }
  .tally .figure { width: 17px; height: 17px }
}

/* Between those panels: the place, why the puppy was stopped, and a find's card */

.whereabouts {
  position: fixed;
  top: var(--edge);
  left: 50%;
  translate: -50%;
  display: grid;
  justify-items: center;
  gap: 8px;
  width: min(36rem, 100vw - 30rem);
  pointer-events: none;
}
.whereabouts p { margin: 0 }
.place {
  padding: 5px 16px;
  border-radius: 99px;
  background: #43292bc4;
  color: var(--paper);
  font: italic 1.15rem var(--font-heading);
}
.barrier {
  display: flex;
  flex-wrap: wrap;
  align-items: center;
  justify-content: center;
  gap: 2px 10px;
  padding: 8px 14px;
  text-align: center;
}
.barrier small {
  padding: 1px 9px;
  border-radius: 99px;
  background: var(--shade);
  color: var(--ink);
  white-space: nowrap;
}

.figure { width: 56px; height: 56px; flex: none }

.find {
  display: flex;
  align-items: center;
  gap: 14px;
  padding: 12px 20px 12px 14px;
  animation: pop 0.45s cubic-bezier(0.3, 1.6, 0.5, 1);
}
.find .figure { width: 72px; height: 72px }
.find h3 { margin: 0; font-size: 1.3rem }
.find p { color: var(--soft-ink) }
@keyframes pop { from { opacity: 0; transform: translateY(30px) scale(0.6) } }

/* Narrow, and not sideways. There's no room between the panels, so it all goes below them. */
@media (width < 560px), (width <= 860px) and (height > 520px) {
  .whereabouts { top: 132px; width: min(30rem, 100vw - 16px) }
}

/* Sideways */
@media (height <= 520px) and (width >= 560px) {
  .whereabouts { width: clamp(14.5rem, 100vw - 24rem, 25rem) }
}

/* Short */
@media (height <= 560px) {
  .whereabouts { gap: 4px; font-size: 0.85rem; line-height: 1.25 }
  .barrier, .find { padding: 6px 10px }
  .find .figure { width: 44px; height: 44px }
  .find h3 { font-size: 1.05rem }
}

/* Along the bottom: the bark, the buttons and the hint */

.woof {
  position: fixed;
  bottom: 24vh;
  left: 50%;
  margin: 0;
  translate: -50%;
  rotate: -6deg;
  color: var(--paper);
  font: bold 3rem var(--font-heading);
  text-shadow: 0 3px 0 var(--ink), 0 0 12px #43292b80;
  pointer-events: none;
  animation: pop 0.25s cubic-bezier(0.3, 1.6, 0.5, 1);
}

.buttons { position: fixed; bottom: var(--edge); display: flex; gap: var(--hud-gap) }
.buttons.right { right: var(--edge) }
.buttons.left { left: var(--edge) }
.buttons button {
  height: var(--hud-button);
  padding: 0 16px;
  border: 0;
  font-size: 1rem;
  font-weight: 700;
  box-shadow: 0 2px 0 #43292b40, 0 6px 16px #43292b2e;
}
.buttons button:not(.primary) { background: var(--paper); color: var(--ink) }
.buttons button:not(.primary):hover { background: var(--shade) }
.buttons .round { width: var(--hud-button); padding: 0; font-size: 1.15rem }
.buttons kbd { border: 1px solid; background: none; color: inherit; box-shadow: none; opacity: 0.7 }
@media (pointer: coarse) { .buttons kbd { display: none } }

/* The hint sits above the buttons on the right. It has to clear all their rows, and it leaves some
   room to spare. It's `raised` once the cushion has a button there too. */
.hint {
  --hud-rows: 1;
  --hud-spare: 12px;
  --hud-stack: calc(var(--hud-rows) * (var(--hud-button) + var(--hud-gap)) - var(--hud-gap));
  position: fixed;
  right: var(--edge);
  bottom: calc(var(--edge) + var(--hud-stack) + var(--hud-spare));
  pointer-events: none;
}
.hint p {
  display: flex;
  align-items: center;
  gap: 8px;
  margin: 0;
  padding: 8px 14px;
  font-size: 1rem;
}
.needle { display: grid; color: var(--primary); font-size: 1.2rem }

/* Phone */
@media (width <= 620px) {
  .buttons kbd { display: none }

  /* The hint keeps clear of the buttons on the left, unless it's raised over them. */
  .hint { max-width: calc(100vw - 80px) }
  .hint.raised { max-width: calc(100vw - 16px) }
}

/* Upright */
@media (width < 560px), (width <= 620px) and (height > 520px) {
  .buttons { flex-direction: column }
  .buttons.right { width: 7.6rem }

  /* The hint clears Sniff and Sleep, and when it's raised, the cushion's button over them. */
  .hint { --hud-rows: 2 }
  .hint.raised { --hud-rows: 3; --hud-spare: 6px }
}

/* Sideways */
@media (height <= 520px) and (width >= 560px) {
  .hint { --hud-spare: 8px }
  .hint p { padding: 4px 10px; font-size: 0.85rem }
}

/* Short. Once there's a cushion, the hint may be a toy's clue, which is long. */
@media (height <= 560px) {
  .hint.raised p { padding: 4px 10px; font-size: 0.85rem; line-height: 1.25 }
}

/* All dialogs */

dialog { background: var(--paper); color: var(--ink); font-size: 1rem }
dialog::backdrop { background: #43292b55; backdrop-filter: none }
dialog h2 { font-size: 1.6rem; line-height: 1.2 }
dialog h3 { margin: 0 0 6px; font-size: 1.05rem }
dialog footer { display: flex; flex-wrap: wrap; justify-content: end; gap: 8px }
dialog footer button:not(.primary), .plan-key > button, .number-row button {
  background: var(--shade);
  color: var(--ink);
}
dialog footer button { min-height: 42px; font-size: 1rem }

/* Phone */
@media (width <= 620px) {
  dialog h2 { font-size: 1.35rem }
}

/* The warnings: bedtime, and moving house. The shelf has the same list of keepsakes. */

.keepsakes { display: grid; gap: 8px; margin-bottom: 0; padding: 0; list-style: none }
.keepsakes li {
  display: flex;
  align-items: center;
  gap: 12px;
  margin: 0;
  padding: 6px 10px;
  border-radius: var(--radius);
  background: var(--shade);
}
.at-risk .toy { background: var(--blush) }
.keepsakes small { display: block; color: var(--soft-ink) }

.number-row { align-items: end }
.number-row label { flex: 1 }

/* The whole of a warning has to be read before it's answered, so it mustn't need scrolling. The
   longest needs more height than anything else does, so this size is the warnings' own. */
@media (height <= 780px) {
  dialog.warning {
    width: min(46rem, 100vw - 16px);
    max-width: none;
    max-height: calc(100dvh - 8px);
    padding: 10px 14px;
    font-size: 0.9rem;
    line-height: 1.25;
  }
  dialog.warning > * { margin: 0 }
  dialog.warning > * + * { margin-top: 6px }
  dialog.warning form p { margin: 0 }
  dialog.warning h2 { font-size: 1.25rem }
  .at-risk { grid-template-columns: repeat(auto-fit, minmax(15rem, 1fr)); gap: 4px }
  .at-risk li { gap: 8px; padding: 3px 8px }
  .at-risk .figure { width: 36px; height: 36px }
}

/* The illustrated dialogs: the morning, and the ending */

dialog.illustrated[open] {
  display: grid;
  grid-template-columns: 250px 1fr;
  gap: 24px;
  align-items: center;
  width: min(46rem, 100vw - 24px);
  max-width: none;
}
dialog.illustrated > * { margin: 0 }

/* A dialog opens scrolled to its focused button, so a long one keeps that in sight from the very
   top. The shadow hides what scrolls by below it. */
.illustrated footer {
  position: sticky;
  bottom: 0;
  padding-top: 8px;
  border-top: 2px dashed var(--stitch);
  background: var(--paper);
  box-shadow: 0 32px var(--paper);
}
.growth { width: 100%; height: auto; border-radius: var(--radius); background: #cfe0cb }

.hoard {
  display: grid;
  grid-template-columns: repeat(7, 1fr);
  gap: 8px;
  margin: 0;
  padding: 0;
  list-style: none;
}
.hoard:empty { display: none }
.hoard li { margin: 0 }
.hoard .figure { display: block; width: 100%; max-width: 48px; height: auto }

.chips {
  display: flex;
  flex-wrap: wrap;
  gap: 5px;
  margin: 0;
  padding: 0;
  list-style: none;
  font-size: 0.9rem;
}
.chips li { margin: 0; padding: 2px 10px; border-radius: 99px }
.opened li { background: #d6ebcf }
.closed li { background: var(--blush) }
.clue { font-weight: 700 }
.carried { color: var(--soft-ink); font-style: italic }

/* Phone */
@media (width <= 620px) {
  dialog.illustrated[open] { gap: 14px }
  .illustrated .growth { width: 150px; justify-self: center }
}

/* Upright */
@media (width < 560px), (width <= 620px) and (height > 520px) {
  dialog.illustrated[open] { grid-template-columns: 1fr }
}

/* Short. A morning's news matters more than its picture. */
@media (height <= 560px) {
  dialog.illustrated[open]:has(.news) { grid-template-columns: 1fr; padding-block: 12px }
  .illustrated:has(.news) .growth { display: none }
  .illustrated:has(.news) .stack { --gap: 6px; font-size: 0.85rem; line-height: 1.25 }
}

/* Sideways */
@media (height <= 520px) and (width >= 560px) {
  dialog.illustrated[open] { align-items: start }
  dialog.illustrated[open]:not(:has(.news)) { grid-template-columns: 150px 1fr }
  .illustrated:not(:has(.news)) .stack { --gap: 8px }
}

/* The welcome */

dialog.welcome[open] {
  display: grid;
  grid-template-columns: 190px 1fr clamp(15rem, 100vw - 48rem, 19rem);
  gap: 24px;
  align-items: center;
  width: min(66rem, 100vw - 24px);
  max-width: none;
  margin: auto auto var(--edge);
  padding: 20px;
}
dialog.welcome::backdrop { background: none }
.welcome > *, .welcome h2, .welcome p { margin: 0 }
.welcome h2 { font-size: 2rem }
.lost { padding: 8px 12px; border-radius: var(--radius); background: var(--blush); font-weight: 700 }
.welcome footer { justify-content: start }
.how { --gap: 8px; padding-left: 20px; border-left: 2px dashed var(--stitch); font-size: 0.9rem }
.how dl { margin: 0; row-gap: 3px }
.waiting .buttons, .waiting .hint { opacity: 0 }
@media (pointer: coarse) { .keys { display: none } }

/* Narrow */
@media (width <= 860px) {
  dialog.welcome[open] { grid-template-columns: 1fr; gap: 10px; padding: 16px; font-size: 0.92rem }
  .welcome .growth { display: none }
  .welcome h2 { font-size: 1.5rem }
  .how { padding: 10px 0 0; border-left: 0; border-top: 2px dashed var(--stitch) }
  .how dl { display: none }
}

/* Sideways */
@media (height <= 520px) and (width >= 560px) {
  dialog.welcome[open] { align-items: start }
  .welcome .stack:has(.lost) { --gap: 8px; font-size: 0.9rem }
  .welcome .stack:has(.lost) h2 { font-size: 1.4rem }
}

/* The night */

.night {
  position: fixed;
  inset: 0;
  display: grid;
  place-content: center;
  justify-items: center;
  background: #232347;
  color: var(--paper);
  font: italic 1.6rem var(--font-heading);
  animation: dusk 0.5s;
}
.asleep {
  width: min(320px, 70vw);
  height: auto;
  transform-origin: bottom;
  animation: breathe 1s ease-in-out infinite alternate;
}
@keyframes dusk { from { opacity: 0 } }
@keyframes breathe { to { scale: 1.01 1.05 } }

/* The album */

dialog.album {
  width: min(100vw - 16px, (100dvh - 170px) * 1.3125 + 290px, 80rem);
  min-width: min(100vw - 16px, 44rem);
  max-width: none;
  max-height: none;
  height: min(100dvh - 24px, 56rem);
  padding: 16px 22px 22px;
}
.album > header { display: flex; flex-wrap: wrap; align-items: center; gap: 8px 24px }
.album > header h2 { margin: 0 }
.album > header > .icon { margin-left: auto }

/* The focus ring is drawn inside a tab, so the space between their words is inside them too. */
.album [role=tablist] { gap: 0 }
.album [role=tab] { padding-inline: 10px }

/* Phone */
@media (width <= 620px) {
  dialog.album { padding: 12px }
  .album > header [role=tablist] { order: 1; width: 100% }
}

/* The plan */

.plan-picture { position: relative }
.plan-picture canvas { display: block; width: 100%; height: auto }
.marker {
  position: absolute;
  width: 20px;
  height: 18px;
  margin: -9px -10px;
  background: #1f1416;
  clip-path: polygon(0 0, 100% 50%, 0 100%, 25% 50%);
  pointer-events: none;
}

.plan-page {
  display: grid;
  grid-template-columns: minmax(0, 1fr) 220px;
  gap: 22px;
  align-items: start;
}
.plan-page .zoomable-frame { container-type: inline-size }
.above-zoom-buttons { padding-bottom: 44px }
.room-name {
  display: none;
  position: absolute;
  padding: 0 6px;
  border-radius: 4px;
  background: #6d4c41;
  color: var(--paper);
  font: italic 13px / 16px Georgia, serif;
  white-space: nowrap;
  pointer-events: none;
}
.room-name.facing-north { translate: -50% 0 }
.room-name.facing-south { translate: -50% -100% }
.room-name.facing-east { translate: calc(-50% - 8px) -50%; rotate: -90deg }
.room-name.facing-west { translate: calc(-50% + 8px) -50%; rotate: -90deg }
@container (max-width: 600px) {
  .room-name { display: block }
  .above-zoom-buttons { padding: 10px 10px 54px }
}
.plan-key { --gap: 12px; font-size: 0.9rem }
.plan-key p { margin: 0; color: var(--soft-ink) }
.dots-key i {
  display: inline-block;
  width: 10px;
  height: 10px;
  margin-right: 6px;
  border: 1.5px solid var(--ink);
  border-radius: 50%;
  background: #3fb0a8;
}
.plan-key .segmented button { flex: 1 }
.weeks { display: grid; grid-template-columns: 1fr 1fr; gap: 4px }
.weeks button {
  justify-content: start;
  gap: 6px;
  padding: 0 8px;
  border: 2px solid transparent;
  background: var(--shade);
  color: var(--ink);
  white-space: nowrap;
}
.weeks button[aria-pressed=true] { border-color: var(--ink) }
.weeks i { flex: none; width: 15px; height: 15px; border: 1px solid var(--ink); border-radius: 4px }
.pointed {
  display: grid;
  align-content: center;
  min-height: 108px;
  padding: 8px 12px;
  border: 2px dashed #d9c5a3;
  border-radius: var(--radius);
}

/* Phone */
@media (width <= 620px) {
  .plan-page { grid-template-columns: minmax(0, 1fr); gap: 12px }
  .weeks { grid-template-columns: repeat(auto-fit, minmax(6.6rem, 1fr)) }
  .pointed { order: -1 }
}

/* The album's other pages */

.shelf, .shelf .toys ul {
  display: grid;
  grid-template-columns: repeat(auto-fit, minmax(max(15rem, 30%), 1fr));
}
.shelf { gap: 16px }
.shelf .keepsakes { gap: 6px; margin: 0 }
.shelf .toys { grid-column: 1 / -1 }
.shelf .toys ul { column-gap: 16px }
.shelf li { min-height: 84px; line-height: 1.3 }
.shelf .unfound { background: none; outline: 2px dashed var(--stitch); outline-offset: -2px }
.shelf .unfound .figure { filter: grayscale(1); opacity: 0.3 }
.shelf .urgent { outline-color: var(--primary) }
.shelf .urgent .prospect { color: var(--primary-text); font-weight: 700 }

.places, .places :is(table, tr, th, td) { background: var(--paper) }
.week-strip { display: inline-flex; gap: 2px; margin-right: 10px; vertical-align: middle }
.week-strip i {
  width: 14px;
  height: 14px;
  border-radius: 4px;
  box-shadow: inset 0 0 0 1px #43292b33;
}

@media (prefers-reduced-motion: reduce) {
  .find, .woof, .asleep { animation: none }
}
