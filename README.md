# Toss the Strudel Dough

A game on a 2D canvas. You have five tosses to stretch a sheet of dough over the whole table, thin
enough to read the recipe on the cloth through it, without tearing it.

Press on the dough to grip it, drag up for lift and sideways for spin, and let go. Drag back down,
or press Escape, to call the toss off. The sliders and the Toss button do the same from a keyboard.

- **Spin** spreads the sheet, most of all round your grip. **Lift** keeps it stretching for longer,
  and from an **off-center grip** draws it out along that line.
- A dashed line shows where the rim will land, but not what will tear. Dough stretches further in
  the air than it stays, so leave a margin on the gauge.
- A word is worth 10 points, and each percent of the table that's covered is worth 1.
- There are three recipes. Each always has the same table and the same lumps, so it can be learned.
  Your browser keeps your best results, but not a game that's half played.

It's written in Stet, whose pages are experimental. It has been tried only in Chromium.

    stet run --watch    # serves it, with Node 22.15 or later
    stet test           # the page tests need Chromium
    stet prove

## The rules that it keeps

The sheet is a mesh of 1,176 triangular patches. Each has a fixed volume, and its thickness is that
volume over its area. The rules work in whole microns.

These are **proved**, for calls that return without a panic:

- **Stretching never changes the amount of dough,** in the sheet or in any patch. A torn patch keeps
  its dough, which you can think of as the rolled lip of the hole.
- **A patch tears exactly when it gets thinner than 0.10 mm,** at any step of a flight.
- **A tear stays** for the rest of the game.
- **A word scores once, and only under unbroken dough thinner than 0.30 mm.** No point of its box
  may be in a torn or a thicker patch, and the sheet has to lie over each of its sample spots. Every
  word that meets those conditions does score.
- **There are five tosses,** and the score is for the sheet as it is after the fifth.

Those proofs share the code's formulas for a triangle's area, for whether it holds a point or
touches a box, and for a word's box and spots. The formulas are **only tested**, as are these:

- The spots, which are half a letter apart, are close enough that a scored word is wholly covered.
- The flight: what lift, spin and grip do, that some of the stretch springs back, that thin dough
  gives way sooner, and that no patch is turned over. It's made for play, and isn't real physics.
- The share of the table that's covered, which is sampled at each square centimeter, and the stars.
- Every recipe can earn three stars, and none prints a word twice.
- The page: its figures, some of the canvas's pixels, drags that are interrupted, and saved results.

The tests run the code for the sounds, but nobody has listened to them.

## Where the brief was silent

- Dough that hangs over the edge of the table doesn't stretch any further. A tear there costs no
  word, but does cost the third star.
- The recipe's title doesn't score.
- A grip that falls in a hole slides to the nearest dough.
- Holes are drawn with rounded corners, and thickness is blended between patches. "Color the dough
  by thickness" shows the exact patches that are scored.

## The code

In site/src, rules/ has the game, with no vars or views. Begin with sheet.stet, flight.stet and
game.stet. drawing/ paints a game on the canvas, starting from scene.stet. play.stet has the state,
and the other files are the parts of the page.

The page uses Stet's look, icons, dialog and tooltips. It leaves out these parts:

- widgets/tabs, because an arrow key there selects the next tab, and choosing a recipe ends the game.
- widgets/shortcuts, because the only key of the page's own is Escape during a drag.
- extra/data_table, because the score and the gauge are a few labeled figures, and not tables.
