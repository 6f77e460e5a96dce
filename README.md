# Toss the Strudel Dough

This is a browser game about stretching strudel dough, which should be thin enough to read a recipe
through. You have five tosses to spread one sheet over the whole table without tearing it. The last
toss lands on a cloth that's printed with the recipe, and you score for each word that shows
through. Oma watches over your shoulder, and gives advice.

## Start and play

You need Stet, and Node 22.15 or later. Run this in the project's folder, and open
http://127.0.0.1:8080. Stet's pages are experimental, and the game has been tried only in Chromium.

    stet run

Press on the dough to grip it, drag up for lift and sideways for spin, and let go. To call the toss
off, drag back down or press Escape. The sliders and the Toss button do the same from a keyboard.

- **Spin** spreads the sheet, most of all round your grip.
- **Lift** keeps it stretching for longer, and from an **off-center grip** draws it out along that
  line.
- **The dashes** show where the rim and any holes will land, but not what will tear.
- **The gauge** shows how thin the dough is. It can be read through under 0.30 mm, and tears for
  good under 0.10 mm. It stretches further in the air than it stays, so leave a margin.

A word is worth 10 points, and each percent of the table that's covered is worth 1. There are three
recipes. Each always has the same table and the same lumps, so you can learn it. Your browser keeps
your bests, and a notebook lets you play on from any toss of a finished game.

### A game to try

A new tab opens on Apple. Set the sliders to each row in turn, and press Toss. The arrow keys move a
slider by one.

| Toss | Lift | Spin | Grip off center | Grip side | The notebook then says |
|-|-|-|-|-|-|
| 1 | 80% | 60% | 45% | 55° | 0.408 mm |
| 2 | 100% | 55% | 85% | 290° | 0.276 mm |
| 3 | 45% | 70% | 80% | 220° | 0.194 mm |
| 4 | 70% | 65% | 55% | 165° | 0.134 mm |
| 5 | 50% | 30% | 5% | 45° | 0.126 mm |

All 27 words are read and 100% of the table is covered, so the score is 370, with three stars.

## What is proved, and what is only tested

The heart of the game is proved for any tosses: no dough is made or lost, it tears exactly at the
limit and stays torn, and a word scores only under whole dough that's thin enough. So are the
notebook's lines, what counts as a best, and that a kept game is the same game again. A proof holds
unless the code panics.

How the dough flies is only tested. So is all that the page shows and sounds, and all that it saves
in the browser and fetches back, even where the rule behind it is proved. That nothing panics is
only tested too: overflows and bad indexes that aren't proved impossible are checked at run time.
No real phone or screen reader has been tried, and the sounds are measured but nobody has listened.

    stet prove
    stet test --scripts    # needs Chromium and Node

Each rule below is given once, under what it's about. **Only those that are marked so are proved.**

## The rules

### The dough

The sheet is a mesh of 1,176 triangular patches. Each has a fixed volume, and its thickness is that
volume over its area. The rules work in whole microns. The proofs don't trust the code's formulas
for a patch's area, or for which points lie in it, and show that each agrees with a second one.

Proved:

- **Stretching never changes the amount of dough,** in the sheet or in any patch. A torn patch keeps
  its dough, which you can think of as the rolled lip of the hole.
- **A patch tears exactly when it gets thinner than 0.10 mm,** at any step of a flight, and it stays
  torn for the rest of the game.
- **A game's total weight never changes, and its torn weight never falls.** The torn weight is
  that of the torn patches, rounded up to a gram.
- **There are five tosses.** None is given back, each lands within three seconds of game time, and
  the recipe stays the same.
- **The same recipe and tosses always make the same game,** with the same dough, tears, lines,
  tosses left and score, whether you make them or Play from here does.

It's checked on every call that fresh dough has no tears, and the code panics if it has.

Only tested:

- Lift, spin and grip act as described above, some of the stretch springs back, and thin dough gives
  way sooner. The flight is made for play, and isn't real physics.
- A grip that falls in a hole slides to the nearest dough.
- Dough that hangs over the edge of the table doesn't stretch any further.
- The sheet never folds or laps over itself, at any step. The proof about words goes patch by patch,
  so it wouldn't add up two layers that were both face up.

### The score

Proved:

- **The score is for the sheet as it is after the fifth toss,** and is final.
- **A word scores once, and only under unbroken dough thinner than 0.30 mm.** Every point of its box
  has to be under the sheet, and none may be in a patch that's torn, thicker or turned over. A
  covered word does score, unless such a patch is found to touch it, and none that does is missed.
- **The table is 100% covered just when all of it is under unbroken dough.** Otherwise the figure is
  the share of its square centimeters whose middles are covered, rounded down, and at most 99.
- **Half the words earn a star, and all of them two.** The third is earned just when the table is
  also wholly covered and no patch is torn, even in the overhang, where a tear costs no word.
- **A two-star score names what cost the third star,** and no other score lists flaws. It lists at
  least one hole if any patch is torn, and one bare spot for each quarter of the table that sticks
  out past the rim. Every flaw that it lists is real.
- **The part that's blamed for a lost word is just the part of its box that's torn, bare or thick,**
  whichever lost it. The spot that's picked for a ring is inside the box.

Only tested:

- Each recipe has the right table and words' boxes, prints no word twice, and can earn three stars.
  A box is 74 mm high, so that fonts don't matter. The recipe's title doesn't score.
- A patch that's found to touch a word really does. A word under a fold would count as under thick
  dough.
- Torn patches that share an edge or a corner are one hole, and each hole is listed. Each quarter
  has the right place and name, and the search for bare points ends in good time.

### What the player is shown

- **A lost word has a tag and an outline,** and the part that lost it is colored by the exact
  patches, while its letters keep their contrast. The recipe under the score names its cause with
  the same word as its tag.
- **A ring marks a part that's too small to see.** That's one that's under about a fifth of its
  word's box, where halving the box finds no piece 16 mm long that it fills. A word gets one ring at
  most, which is on that part, and its tag moves down if it would hide that.
- **Each flaw of a two-star score has a tag** inside the picture, and up to twelve hide neither a
  flaw nor each other. A "bare" tag points at the table's corner if that's bare, and otherwise at
  another bare spot. Oma names those quarters and counts the holes.
- **The last picture stands back far enough to show every tear.**
- **The dashes go round all the dough that's left.** They're smoothed, so the tips of a ragged hole
  reach a little beyond them. Before the last toss, they lie on the table, under the held sheet, and
  hang over its edges as the dough will. A caption says so.
- **Holes are drawn with rounded corners,** and thickness is blended between patches. "Color the
  dough by thickness" shows the exact patches that are scored. It and the gauge show whole dough
  under 0.135 mm as Fragile, which still scores.
- **The gauge's words have a contrast of at least 4.5 to 1.** In a dark or light contrast theme, so
  do all the words outside the picture, and the gauge's zones are outlined and not tinted.
- **The same picture is back within a second** after the browser recovers from a graphics restart.

### The controls

- **The sliders and the drag set the aim,** and a drag that's interrupted doesn't toss.
- **Grip side gives the side and its degrees,** as in "far right, 45°". It reads just "center" while
  Grip off center is 0%, and keeps its setting.
- **For half a second after a game begins, Enter and Space don't toss,** even if they're then held.
  Try again, Next recipe and Play from here leave the focus on Toss, so the next press does. Start
  over and the recipes' buttons keep the focus.
- **Try again, Next recipe and Play from here wait** the two or three seconds that it takes to mark
  the words, so that a late click on Toss can't wipe the score. Start over doesn't wait.
- **Mute silences every sound at once,** in other tabs too, and Unmute doesn't bring those back.

### The screen

- **The whole picture fits** on any screen of at least 320 by 568, held either way. The tests try
  sizes up to 1920 pixels each way.
- **There's always room to scroll without tossing,** so swipes reach every control. Only a finger
  that's put on the dough drags it, and the picture never comes within a finger's width of filling
  the screen.
- **The picture stays in view while the words are marked,** if any of it was when the fifth toss
  landed. The focus goes to the score either way. The page scrolls there only if the picture is out
  of sight, or a reload landed the toss.
- **The gauge is under the picture,** unless the window is wide enough for three columns. On a
  phone, Grip side's reading is under its slider, and on a small one held sideways, Oma is beside
  the picture.

### The notebook and the bests

Proved:

- **Each toss that lands gets one line,** with the toss as it was thrown, and no line ever changes.
  It has the number of patches that the toss tore, or if there were none, the least thickness of any
  whole patch from throw to landing, rounded down to 0.001 mm.
- **The lines' tears add up to the torn patches,** whenever the dough isn't in the air.
- **A best game gives way only to more stars, or to as many and more points,** and always does to
  those, so a tie keeps the older game. It has the lines, points and stars of the game that was
  scored.
- **Adding a result to the best results lowers none.** Its recipe keeps the higher points and the
  higher stars, which may come from other games than the best one. The other recipes' stay as they
  were.

It's checked on every call that no line's thickness is under 0.100 mm, and the code panics if it is.

Only tested:

- A toss of a sheet that's already all holes has no thickness, so its line says "nothing whole".
- A game counts toward the bests only once it's scored. Each recipe's best game and best result are
  saved under that recipe, and outlast a reload, a worse game and another tab's game, or its tie.
- A saved best that's damaged is dropped, and costs nothing else. If the best results aren't JSON at
  all, they count as none.
- The notebook shows one game at a time, and a toss or Play from here turns it to this game. It
  works by keyboard, and fits the window.
- Play from here is on each line of the best game, and of a game that's just been scored. It begins
  a game with the tosses before that line already made, with no flights or sounds.
- The sliders then hold that line's toss, and move to that old game's next as each toss lands, even
  if one was moved during the flight. Any other way of starting a game ends that.

### A reload, Back and Forward

Proved:

- **What's kept for a reload makes the same game again,** with the same recipe, dough, lines and
  tosses left. A toss that was in the air has landed, and even then no toss is given back, no line
  changes and no hole heals. Of a scored game, only the recipe is kept.
- **A kept game's text reads back as it was written.** Text that's missing or can't be read gives
  fresh Apple dough.

Only tested:

- Each tab has its own game, and a new tab begins with fresh Apple dough.
- A reload brings that game back, with nothing asked, flown or heard, and it plays on as it would
  have. If the fifth toss was in the air, the page opens on its score, which counts, and the words
  are marked in silence.
- The sliders hold the last toss, or go on following the old game after Play from here. An aim that
  wasn't tossed isn't kept.
- A game that was scored or thrown away doesn't come back. Its recipe stays chosen, as does one that
  hasn't been tossed yet.
- A kept game that's damaged is dropped, and costs no best.
- Back and Forward give the game that a reload would, in the same way. But if the game hasn't been
  opened again since, in any tab, the page may come back just as it was left, with its score, its
  untossed aim or its dough in the air.

### What any of the page's code may do

These hold for code that's added later too. They're proved or checked by the compiler, and rest on
Stet's experimental model of a page:

- Once the page has loaded, only Start over, choosing a recipe, Try again, Next recipe and Play from
  here make a new game. Each first finds that the page's game isn't half played, or else gets a yes.
  It isn't proved that this check is still up to date, or that the yes was to the right question.
- Once a game has begun, only the Toss button or letting go of a drag uses a toss, and only the
  flight stretches the dough. So aiming and the forecast leave it alone.
- Only the code that finishes a game saves a best. The only other code that writes to the browser's
  storage is that for Mute, and for keeping the tab's game and handing it to the next visit. When
  each of those runs is only tested.

It's only tested that no control puts back an earlier copy of the game. Every page test checks that
after each event, and one presses the controls while aiming, in the air and with the score. An event
that no test makes would be missed, until the next toss or restart notices and panics.

## Limits

- If the browser can't store the game, it still plays, but there's no warning, and a reload gives
  fresh Apple dough. Back brings it back for as long as the browser caches that page. Once the game
  has been opened again, Back gives fresh Apple dough too, and nothing is asked.
- Chromium can give a page an old copy of its tab's storage, after a visit to another site. So a
  page that's left puts a note of its game in the site's local storage, for the tab's next visit.
  Notes are thrown out after a day. If there's no room for one, Back can give an older game in a tab
  that has also shown another page of the game's own site.
- A browser's Duplicate Tab copies the kept game, and the two tabs then play on separately. If the
  tab was away from the game at the time, the two can pick up each other's game on coming back.
- Two tabs that finish within about a tenth of a second of each other may lose one result, since a
  browser has no lock on its storage.
- A saved game counts as damaged if a part is missing or out of range, a line is thinner than 0.100
  mm, or no sheet could earn its score. A number that's changed to another possible one isn't
  noticed. Play from here and a reload go by the tosses alone, so even then their game is true.
- Best points that have been altered aren't noticed even if they're impossible, and stay for good.
  The score can then say "Your best is 9999, out of 370."
- Play from here and a reload work through the earlier tosses, and the page waits for that. In
  Chromium on a server's core, four of the longest take about half a second, and five add about 0.85
  seconds to a reload. A slow phone may need over a second.
- The gauge is a tight fit in a window from 641 to about 670 pixels wide. Once the dough has torn,
  the table's size can stick out of it, by up to 33 pixels on a touch screen.

## The code

The page is in site/src, and each file's tests are beside it.

- **rules/** has the game, with no vars or views. Begin with sheet.stet, flight.stet and game.stet.
  course.stet is only for the proofs, and says what any tosses lead to.
- **drawing/** paints a game on the canvas, starting from scene.stet.
- **session.stet** holds the game, and **play.stet** starts it, tosses and finishes it. aiming.stet,
  dragging.stet, flying.stet and marking.stet each look after one part of playing.
- **tab_game.stet** keeps the tab's game, and explains how. **saved_bests.stet** keeps the bests.
- **app.stet** lays out the views, and has the claims about the whole page.
- **steps.tests** and **rules/plays.tests** have the helpers that the tests share.

The scripts in test/ drive Chromium, for what Stet's page tests can't do, such as listening to Mute
or using the back/forward cache. test/one_game.mjs draws ways of playing, leaving and coming back,
and compares the page with a plain model.

The page uses Stet's look, icons, dialog and tooltips, and its tabs and data table for the notebook.
It leaves out these parts:

- widgets/tabs for the recipes, because an arrow key there selects the next tab, and choosing a
  recipe ends the game.
- widgets/shortcuts, because the only key of the page's own is Escape during a drag.
- extra/data_table for the score and the gauge, which are a few labeled figures, and not tables.
