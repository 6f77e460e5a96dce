# Toss the Strudel Dough

A game on a 2D canvas. You have five tosses to stretch a sheet of dough over the whole table, thin
enough to read the recipe on the cloth through it, without tearing it.

Press on the dough to grip it, drag up for lift and sideways for spin, and let go. Drag back down,
or press Escape, to call the toss off. The sliders and the Toss button do the same from a keyboard.

- **Spin** spreads the sheet, most of all round your grip. **Lift** keeps it stretching for longer,
  and from an **off-center grip** draws it out along that line.
- Dashed lines show where the rim and any holes will land, but not what will tear. Dough stretches
  further in the air than it stays, so leave a margin on the gauge.
- A word is worth 10 points, and each percent of the table that's covered is worth 1.
- There are three recipes. Each always has the same table and the same lumps, so it can be learned.
  Your browser keeps your best results, and a notebook lets you play on from any toss. A reload
  keeps the game that you're playing.

It's written in Stet, whose pages are experimental. It has been tried only in Chromium.

    stet run --watch       # serves it, with Node 22.15 or later
    stet test --scripts    # needs Chromium and Node
    stet prove

## What the player is shown

- **With exactly two stars, each flaw has a tag.** There's one for each hole, in the overhang too,
  and torn patches that share an edge or a corner are one hole. There's one for each quarter of the
  table that has any cloth outside the sheet's rim. Oma names those quarters and counts the holes.
- **A word is judged by its whole box,** which is 74 mm high, so that fonts don't matter. A lost
  word has a tag and an outline, and the part that's torn, bare or thick is colored by the exact
  patches. A ring marks a part that's too small to see.
- **The gauge says how much of the dough is torn,** rounded up to a whole gram. It and the thickness
  colors show whole dough under 0.135 mm as Fragile, which still scores.
- **The gauge's words have a contrast of at least 4.5 to 1.** In a high-contrast theme, its zones
  are outlined and not tinted.
- **The picture comes back by itself** after the browser's graphics restart.
- **For half a second after a game begins, Enter and Space don't toss,** even if they're then held.
  Try again, Next recipe and Play from here leave the focus on Toss, so the next press does. Start
  over and the recipes' buttons keep the focus.
- **Grip side gives the side and its degrees,** as in "far right, 45°". It reads just "center" while
  Grip off center is 0%, and keeps its setting.
- **Mute silences every sound at once,** and Unmute doesn't bring those back.
- **The recipe under the score names each lost word's cause,** with the same word as its tag.
- **Before the last toss, the dashes lie on the table,** under the held sheet, and hang over its
  edges as the dough will. A caption says so. At every toss the dashes are smoothed, so the tips of
  a ragged hole reach a little beyond them.

## On a small screen

- **The whole picture fits** on any screen of at least 320 by 568, held either way. On a small phone
  held sideways, Oma is beside it.
- **There's always room to scroll without tossing.** Only a finger that's put on the dough drags it,
  and the picture never comes within a finger's width of filling the screen.
- **The picture stays in view while the words are marked,** if any of it was when the fifth toss
  landed. The focus goes to the score either way. The page scrolls there only if the picture is out
  of sight, or a reload landed the toss.

## The notebook

- **Each toss that lands gets one line,** which never changes. It has the toss's settings, and how
  many patches it tore. If it tore none, the line has the least thickness of any whole patch from
  throw to landing, rounded down to 0.001 mm, which is never under 0.100 mm.
- **The lines' tears add up to the gauge's torn patches,** whenever the dough isn't in the air.
- **Each recipe keeps its best game.** More stars win, then more points, and a tie keeps the older
  game, another tab's too. The best points and the best stars are kept apart from it, so they may
  come from other games. A damaged saved game is dropped, and costs nothing else.
- **Play from here** is on each line of the best game, and of a game that's just been scored. It
  begins the very game that making the earlier tosses by hand would give, with no flights or sounds.
  The sliders hold that line's toss, and move to the old game's next as each toss lands. It asks
  before throwing away a half-played game, and waits while words are marked.

## After a reload

- **The tab has its half-played game back:** the recipe, the lines, the dough and the tosses still
  to come. Nothing is asked, flown or heard. It's an ordinary game, and gets the same lines and
  score as it would have without the reload. It counts toward no best until it's scored.
- **A toss that was in the air has landed,** since no toss is given back and a tear stays. If it was
  the fifth, the page opens on its score, which counts, and the words are marked in silence.
- **The sliders hold the last toss.** In a game begun by Play from here, they hold the old game's
  next toss, and go on following it. An aim that wasn't tossed isn't kept.
- **A game that was scored or thrown away doesn't come back.** Its recipe stays chosen, as does one
  that hasn't been tossed yet.
- **Each tab has its own game,** and a new tab begins with fresh Apple dough.
- **A kept game that's damaged is dropped,** for fresh Apple dough, and costs no best. If the
  browser can't store the game, it still plays, and a reload gives fresh Apple dough.

## After Back or Forward

- **A tab has one game, however you come back to it.** Back and Forward give the game that a reload
  would, with nothing asked, flown or heard.
- **If the game hasn't been opened again since,** in any tab, the page may come back just as it was
  left, with its score, its untossed aim or its dough in the air.

## Limits

- If the browser can't store the game, only the page has it, and there's no warning of that. Back
  brings it back for as long as the browser caches that page. Once the game has been opened again,
  Back gives fresh Apple dough, as a reload does, and nothing is asked.
- Chromium can give a page an old copy of its tab's storage, after a visit to another site. So a
  page that's left puts a note of its game in the site's local storage, which the tab's next visit
  collects. Notes are thrown out after a day. If there's no room for one, Back can give an older
  game in a tab that has also shown another page of the game's own site.
- Play from here works through the earlier tosses, and the page waits for that. Four of the longest
  took about half a second in Chromium on a server's core, so a slow phone may need over a second.
  A reload waits in the same way, and the five longest added about 0.85 seconds to it.
- A saved game counts as damaged if a part is missing or out of range, or no sheet could earn its
  score. A number that's changed to another possible one isn't noticed. Play from here goes by the
  tosses alone, so the game that it begins is a true one even then. So does a reload.
- Best points that have been altered aren't noticed even if they're impossible, and stay for good.
  The score can then say "Your best is 9999, out of 370."
- A browser's Duplicate Tab copies the kept game, and the two tabs then play on separately. If
  the tab was away from the game at the time, the two can pick up each other's game on coming back.
- Two tabs that finish within about a tenth of a second of each other may lose one result, since a
  browser has no lock on its storage.
- The gauge is a tight fit in a window from 641 to about 670 pixels wide. Once the dough has torn,
  the table's size can stick out of it, by up to 33 pixels on a touch screen.

## The rules that it keeps

The sheet is a mesh of 1,176 triangular patches. Each has a fixed volume, and its thickness is that
volume over its area. The rules work in whole microns.

These are **proved** of the game's rules, unless the code panics. What the page shows of them, and
what it saves in the browser and fetches back, are only tested.

- **Stretching never changes the amount of dough,** in the sheet or in any patch. A torn patch keeps
  its dough, which you can think of as the rolled lip of the hole.
- **A patch tears exactly when it gets thinner than 0.10 mm,** at any step of a flight.
- **A tear stays** for the rest of the game.
- **A game's total weight never changes, and its torn weight never falls.** The torn weight is that
  of the torn patches, rounded up to a gram.
- **A word scores once, and only under unbroken dough thinner than 0.30 mm.** Every point of its box
  has to be under the sheet, and none may be in a patch that's torn, thicker or turned over. A
  covered word does score, unless such a patch is found to touch it.
- **There are five tosses.** None is given back, each lands within three seconds of game time, and
  the recipe stays the same. The score is for the sheet as it is after the fifth, and is final.
- **The table is 100% covered just when all of it is under unbroken dough.** Otherwise the figure is
  the share of its square centimeters whose middles are covered, rounded down, and at most 99.
- **Half the words earn a star, and all of them two.** The third is earned just when the table is
  also wholly covered and no patch is torn.
- **A two-star score names what cost the third star,** and no other score lists flaws. It lists at
  least one hole if any patch is torn, and one bare spot for each quarter of the table that sticks
  out past the rim. Every flaw that it lists is real.
- **The part that's blamed for a lost word is just the part of its box that's torn, bare or thick,**
  whichever lost it. The spot that's picked for a ring is inside the box.
- **Adding a result to the bests lowers none.** Its recipe keeps the higher points and the higher
  stars, and the other recipes' stay as they were.
- **A game has one line for each toss that has landed,** with the toss as it was thrown, and no line
  ever changes. Whenever the dough isn't in the air, their tears add up to the torn patches.
- **A line's outcome is true.** It's the number of patches that the toss tore, or if there were
  none, the least thickness of any whole patch from throw to landing.
- **The same recipe and tosses always make the same game:** the same dough, tears, lines, tosses
  left and score. That goes for the tosses that Play from here makes for you, too. That its button
  picks the right ones is only tested.
- **A best game gives way only to more stars, or to as many and more points,** and always does to
  those. It has the lines, points and stars of the game that was scored.
- **What's kept for a reload makes the same game again,** with the same recipe, dough, lines and
  tosses left. A toss that was in the air has landed, and even then no toss is given back, no line
  changes and no hole heals. Of a scored game, only the recipe is kept.
- **A kept game's text reads back as it was written.** Text that's missing or can't be read gives
  fresh Apple dough. Which texts count as damaged is only tested.

Those proofs don't trust the code's formulas for a patch's area, or for which points lie in it.
Each is proved to agree with a second, independent formula.

Two rules are **checked on every call,** and panic if they're broken: fresh dough has no tears, and
no thickness that's noted is under 0.100 mm. A saved game with a thinner line is dropped.

These hold for **all the page's code**, including any that's added later. They're proved or checked
by the compiler, and rest on Stet's experimental model of a page:

- Once the page has loaded, only Start over, choosing a recipe, Try again, Next recipe and Play from
  here make a new game. Each first finds that the page's game isn't half played, or else gets a yes.
  It isn't proved that this check is still up to date, or that the yes was to the right question.
- Once a game has begun, only the Toss button or letting go of a drag uses a toss, and only the
  flight stretches the dough. So aiming and the forecast leave it alone.
- Only the code that finishes a game saves a best. The only other code that writes to the browser's
  storage is that for Mute, and for keeping the tab's game and handing it to the next visit. When
  each of those runs is only tested.

They don't rule out code that puts back an earlier copy of a game.

These are **only tested**:

- None of the page's controls puts back an earlier copy of the game. Every page test checks that
  after each event, and one presses the controls while aiming, in the air and with the score. An
  event that no test makes would be missed, until the next toss or restart notices and panics.
- A half-played game counts toward no best.
- A patch that's found to touch a word really does, and a ring really is on the part that lost the
  word. It's proved that no patch that touches a word is missed.
- Torn patches are grouped into the right holes, and each quarter has the right place and name.
- The tags, outlines, colors and rings are drawn where the score says, and the letters keep their
  contrast. A flaw's tag is inside the picture, and up to twelve hide neither a flaw nor each other.
- Each recipe's table and its words' boxes, that no word is printed twice, and that every recipe can
  earn three stars.
- The flight: what lift, spin and grip do, that some of the stretch springs back, and that thin
  dough gives way sooner. It's made for play, and isn't real physics.
- The sheet never folds or laps over itself, at any step. The proof about words goes patch by patch,
  so it wouldn't add up two layers that were both face up.
- Nothing panics, and the search for bare points ends in good time. Overflows and bad indexes that
  aren't proved impossible are checked at run time.
- The page: its figures, the words that it marks, some of the canvas's pixels, that the sliders and
  the drag set the aim, and drags that are interrupted.
- The picture fits, with room for a finger, on a grid of screens from 320 to 1920 pixels each way.
  Swipes reach the controls, and the words are marked in view. Chromium emulates the touches.
- The contrast of the words outside the picture, in Chromium's dark and light contrast themes.
- The same picture is back a second after Chromium recovers from a graphics restart.
- A second Enter or Space uses no toss, after each way of beginning a game.
- The dashed lines go round all the dough that's left, are smooth, and lie on the table before the
  last toss. The last picture takes in every tear.
- The notebook: what its lines say, which have buttons, that the sliders follow the old game and no
  other, and that it works by keyboard and fits the window. No screen reader has been tried on it.
- A best game is kept under its own recipe, and outlasts a reload and another tab's tie. A damaged
  one is dropped, and costs nothing else.
- A finished game's result is added to the saved bests, which outlast a reload, a worse game and a
  second tab's game. A best that can't be read is dropped, and the others are kept. A save that
  isn't JSON at all counts as no bests.
- After a reload: what the sliders hold, that a scored or thrown-away game doesn't come back, that
  each tab has its own, and that a damaged game or a full storage stops no game. A damaged one
  costs no best.
- Back and Forward give the tab's one game, which no proof covers. test/one_game.mjs draws ways of
  playing, leaving and coming back, and compares the page with a plain model.
- Mute, here or in another tab, silences every sound of a game at once, and Unmute brings none back.
  Play from here and a reload are silent. test/mute.mjs measures what would reach the speakers, but
  nobody has listened to it.

## Where the brief was silent

- Dough that hangs over the edge of the table doesn't stretch any further. A tear there costs no
  word, but does cost the third star, so the last picture stands back far enough to show it.
- The recipe's title doesn't score.
- A word under a fold would count as under thick dough, though no toss is known to make one.
- Try again and Next recipe wait the two or three seconds that it takes to mark the words, so that a
  late click on Toss can't wipe the score. Start over doesn't wait.
- A part is too small to see if it's under about a fifth of its word's box, and halving the box
  finds no piece 16 mm long that it fills. A word gets one ring at most, and its tag moves down if
  it would hide that.
- The notebook shows one game at a time. A toss or Play from here turns it to this game.
- A toss of a sheet that's already all holes has no thickness, so its line says "nothing whole".
- After Play from here, a slider that's moved during a flight still goes to the old game's next
  toss.
- To make room for the notebook, the gauge is under the picture, unless the window is wide enough
  for three columns.
- A "bare" tag points at the table's corner if that's bare, and otherwise at another bare spot.
- On a phone, Grip side's reading is under its slider, where it has room.
- A grip that falls in a hole slides to the nearest dough.
- Holes are drawn with rounded corners, and thickness is blended between patches. "Color the dough
  by thickness" shows the exact patches that are scored.

## The code

In site/src, rules/ has the game, with no vars or views. Begin with sheet.stet, flight.stet and
game.stet. course.stet is only for the proofs, and says what any tosses lead to. drawing/ paints a
game on the canvas, starting from scene.stet. session.stet holds the game, play.stet aims and flies
a toss, tab_game.stet and handover.stet keep the tab's game, and app.stet has the claims about the
whole page. The other files are its parts. test/ has scripts for what Stet's page tests can't do,
such as listening to Mute or using the browser's back/forward cache.

The page uses Stet's look, icons, dialog and tooltips, and its tabs and data table for the notebook.
It leaves out these parts:

- widgets/tabs for the recipes, because an arrow key there selects the next tab, and choosing a
  recipe ends the game.
- widgets/shortcuts, because the only key of the page's own is Escape during a drag.
- extra/data_table for the score and the gauge, which are a few labeled figures, and not tables.
