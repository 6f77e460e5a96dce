# Reviews

## 2027-01-08, at 59d1746

There's one bug. A toss is written (lift, spin, grip off center, grip side).

### Bug: the Back button brings back an old game, which then replaces the tab's real one

This is in Chromium, with its usual back/forward cache. With that turned off, the first two cases
come out right. To **leave and return** is to go to any other page in the same tab, and then open
the game again by a link or by its address. Pressing Back twice then leads to the first visit.

- **A toss is given back, and a tear heals.** On Cheese, toss (100, 63, 36, 70). Leave and return,
  and toss (100, 100, 82, 70), which tears 41 patches. Press Back twice.
  - Right: "Toss 3 of 5", with 41 patches torn. SPEC.md says that tears stay for all remaining
    tosses, and README.md that no toss is given back.
  - Seen: "Toss 2 of 5", with one line and no tear. Toss (40, 45, 0, 90) and reload: line 2 is now
    0.316 mm, and the torn game has gone.
- **A game that was thrown away comes back.** Make any toss. Leave and return, press Start over and
  "Throw it away", and press Back twice.
  - Right: fresh dough, since "a game that was scored or thrown away doesn't come back".
  - Seen: the thrown-away game, which can be played on.
- **A half-played game is lost, and nothing is asked.** Open the game, and leave and return. On
  Apple, toss (80, 60, 45, 55), (100, 55, 85, 290), (45, 70, 80, 220) and (70, 65, 55, 165). Press
  Back twice, and choose Cherry. Then press Forward twice, and reload.
  - Right: Back shows Apple at "Toss 5 of 5", and choosing Cherry asks first. In any case, a reload
    keeps the half-played game that's on the screen.
  - Seen: Back shows Apple at "Toss 1 of 5", and Cherry is chosen with no question. Forward shows
    Apple at "Toss 5 of 5", but the reload gives fresh Cherry dough, and the four tosses are lost.

### For the owner to decide

README.md names each of these gaps.

- **Two games that end together lose a result over a wider gap than "a few milliseconds".** With
  Apple in one window and Cheese in another, one result was lost in all 15 tries whose saves were
  0 to 64 ms apart, and in one at 120 ms. None was lost at 88, 150, 247 or 498 ms. After a reload,
  Apple's button had no stars for a three-star game, though its best game was still saved. A player
  would seldom meet this.
- **A game that can't be kept is lost with no warning.** Toss once on Cheese, fill the session
  storage, toss again and reload: it's fresh Apple dough. The help promises that a reload keeps the
  game. A best that can't be saved does get a notice.
- **An impossible best result stays for good.** With Apple's points in "bests" changed to 9999, the
  score says "Your best is 9999, out of 370." README.md has a best *game* like that dropped. The
  ticket accepts the limits on altered saves.

### What was tried, and found right

- **The rules:** 900 random, middling and extreme games, over all three recipes, in a native build.
  A separate polygon clipper agreed with all 27,900 verdicts on words. The amount of dough and the
  points were exact, the coverage was within 1.1 points of the true area, and no whole patch ended
  under 0.10 mm. No sheet ended with a fold, and nothing panicked.
- **Reloads,** in the built page: in mid-air, in the fifth toss, twice in a row, after a drag, and
  with eight kinds of damaged text. Going Back one page keeps the game. The five longest tosses
  load in about 1 second, or under 5 with the processor slowed six times. A tab that's opened
  from this one gets a copy of the game, as README.md says of Duplicate Tab.
- **Storage that's blocked, or full from the start:** games play, Mute toggles, and a worse game
  doesn't replace the best one.
- **The notebook:** Play from here after changing the recipe, and from an altered best game.
- **The controls:** Escape during a drag, a second finger, and Start over left open while the last
  toss lands. Double clicks on Try again, Next recipe, Throw it away and Play from here used no
  toss, at five window sizes. One on Next recipe moved the slider that appeared under it.
- **The picture,** by eye: a large hole, four bare corners, a sheet that's nearly all torn, and a
  phone's width.

No sound, screen reader, real phone or other browser was tried.

## 2027-01-08, a second review, at 9595c82

There are three more bugs, all in how the page is shown. None gives a wrong score or loses a save.
The code hasn't changed since the review above, so its bug is still open. Everything here was done
in the built page, in Chromium, which emulated the phones and their touches.

### Bug: on a small phone held sideways, the page gets stuck on the picture

Use a touch screen of 640 by 360, where the picture is 466 pixels high. It also happens at 568 by
320, but not at 667 by 375.

- **The page can't be scrolled, and trying uses a toss.** Open the game, and flick the header up
  gently, so that the page scrolls by 145 to 245 pixels and the picture fills the screen. Now swipe
  up or down, to reach the sliders or Start over.
  - Right: a swipe that doesn't begin on the dough scrolls the page, or there's some other way to
    the controls. README.md has a toss begin with a press on the dough.
  - Seen: no swipe scrolls it, whether from the floor, the sideboard or the thin margin at either
    side. A swipe up from the middle tossed (100, 0, 85, 180), and "Toss 1 of 5" became "Toss 2 of
    5". No control is in view. The page does scroll while that toss is in the air.
- **The words are marked out of sight.** With the picture filling the screen, make the fifth toss
  by a drag.
  - Right: the player sees the recipe show through the dough, which is how SPEC.md ends the game.
  - Seen: as the dough lands, the page jumps about 450 pixels down to the score. None of the
    picture is left on the screen while the words are marked.

### Bug: the picture stays blank after the browser's graphics restart

Finish a game, and wait for the words to be marked. Then restart Chromium's graphics process, as a
driver reset would. This used DevTools' `Browser.crashGpuProcess`, with the canvas accelerated by
SwiftShader.

- Right: the picture comes back, since the browser gives the canvas back (`contextrestored` fired).
- Seen: an empty brown box, still there six seconds later, with no table, dough or tags. Nothing
  says why. Switching "Color the dough by thickness" brought the picture back.

### Bug: the posted limits can't be read in a dark high-contrast theme

Open the game with `forced-colors: active` and `prefers-color-scheme: dark`, as Windows' dark
contrast themes set them.

- Right: the gauge's "Tears under 0.10 mm" and "Readable under 0.30 mm" can be read. SPEC.md has
  the tear limit posted.
- Seen: both are white on pale pink and pale green, and nearly invisible. The help still has them.

### For the owner to decide

- **Pressing Enter twice on Try again uses the new game's first toss,** at (40, 45, 0, 90), since
  the focus has moved to Toss. The presses were about a tenth of a second apart.
- **The gauge spills out of its box in a window a little over 640 pixels wide.** With "330 g, 12 g
  of it torn" on a touch screen, the table's size sticks out by 33 pixels at 641, and by 7 at 667.

### What was tried, and found right

- **The rules, as the browser runs them:** 360 near-perfect, random and extreme games, each opened
  on its score by a reload. Every line, score and star matched a native build. The lines' tears
  added up to the gauge's, the total weight was the recipe's, and nothing panicked.
- **The picture,** by eye: the tags of seven two-star games, two sheets that were mostly holes, the
  last flight of a very long sheet, and dark mode.
- **Coming back:** Back after leaving in mid-air, and after another tab had muted and set a best.
  With the back/forward cache off, the sliders held the last toss, and not an untossed aim.
- **Saved bests:** seven kinds of damaged text, two of them 200 KB of brackets, cost no other
  recipe's best and stopped no game. Clearing the storage from another tab showed at once.
- **Two things at once:** the help open as the last toss lands, a new recipe while words are
  marked, Start over in mid-air, and the mouse wheel during a drag.
- **The keyboard and layout:** the Tab order, the names and roles that a screen reader is given,
  and twenty window sizes from 320 to 2560 pixels wide, with and without touch. None scrolled
  sideways.
- **A long sitting:** eight games running, with reduced motion, each earned 370 points. The heap
  stayed at about 5 MB.

No sound, screen reader, real phone or other browser was tried.
