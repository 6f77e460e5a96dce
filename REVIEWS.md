# Reviews

## 2027-01-08, at 59d1746

There's one bug. A toss is written (lift, spin, grip off center, grip side).

### Bug: the Back button brings back an old game, which then replaces the tab's real one

This is in Chromium, with its usual back/forward cache. With that turned off, the first two cases
come out right. To **leave and return** is to go to any other page in the same tab, and then open
the game again by a link or by its address. Pressing Back twice then leads to the first visit.

- **A toss is given back, and a tear heals.** On Cheese, toss (100, 63, 36, 70). Leave and return,
  and toss (100, 100, 82, 70), which tears 41 patches. Press Back twice.
  - Right: "Toss 3 of 5", with 41 patches torn. SPEC.md says that tears stay for all remaining
    tosses, and README.md that no toss is given back.
  - Seen: "Toss 2 of 5", with one line and no tear. Toss (40, 45, 0, 90) and reload: line 2 is now
    0.316 mm, and the torn game has gone.
- **A game that was thrown away comes back.** Make any toss. Leave and return, press Start over and
  "Throw it away", and press Back twice.
  - Right: fresh dough, since "a game that was scored or thrown away doesn't come back".
  - Seen: the thrown-away game, which can be played on.
- **A half-played game is lost, and nothing is asked.** Open the game, and leave and return. On
  Apple, toss (80, 60, 45, 55), (100, 55, 85, 290), (45, 70, 80, 220) and (70, 65, 55, 165). Press
  Back twice, and choose Cherry. Then press Forward twice, and reload.
  - Right: Back shows Apple at "Toss 5 of 5", and choosing Cherry asks first. In any case, a reload
    keeps the half-played game that's on the screen.
  - Seen: Back shows Apple at "Toss 1 of 5", and Cherry is chosen with no question. Forward shows
    Apple at "Toss 5 of 5", but the reload gives fresh Cherry dough, and the four tosses are lost.

### For the owner to decide

README.md names each of these gaps.

- **Two games that end together lose a result over a wider gap than "a few milliseconds".** With
  Apple in one window and Cheese in another, one result was lost in all 15 tries whose saves were
  0 to 64 ms apart, and in one at 120 ms. None was lost at 88, 150, 247 or 498 ms. After a reload,
  Apple's button had no stars for a three-star game, though its best game was still saved. A player
  would seldom meet this.
- **A game that can't be kept is lost with no warning.** Toss once on Cheese, fill the session
  storage, toss again and reload: it's fresh Apple dough. The help promises that a reload keeps the
  game. A best that can't be saved does get a notice.
- **An impossible best result stays for good.** With Apple's points in "bests" changed to 9999, the
  score says "Your best is 9999, out of 370." README.md has a best *game* like that dropped. The
  ticket accepts the limits on altered saves.

### What was tried, and found right

- **The rules:** 900 random, middling and extreme games, over all three recipes, in a native build.
  A separate polygon clipper agreed with all 27,900 verdicts on words. The amount of dough and the
  points were exact, the coverage was within 1.1 points of the true area, and no whole patch ended
  under 0.10 mm. No sheet ended with a fold, and nothing panicked.
- **Reloads,** in the built page: in mid-air, in the fifth toss, twice in a row, after a drag, and
  with eight kinds of damaged text. Going Back one page keeps the game. The five longest tosses
  load in about 1 second, or under 5 with the processor slowed six times. A tab that's opened
  from this one gets a copy of the game, as README.md says of Duplicate Tab.
- **Storage that's blocked, or full from the start:** games play, Mute toggles, and a worse game
  doesn't replace the best one.
- **The notebook:** Play from here after changing the recipe, and from an altered best game.
- **The controls:** Escape during a drag, a second finger, and Start over left open while the last
  toss lands. Double clicks on Try again, Next recipe, Throw it away and Play from here used no
  toss, at five window sizes. One on Next recipe moved the slider that appeared under it.
- **The picture,** by eye: a large hole, four bare corners, a sheet that's nearly all torn, and a
  phone's width.

No sound, screen reader, real phone or other browser was tried.
