import test_tabs { BoundingBox, BrowserTab, becomes_true, css, wait }
import ./rules/plays { opening_then, tearing_tosses, toss_of }
import ./rules/toss { Toss }
import ./steps {
  aim, figure, lines, make_tosses, open_game, outcomes, points_and_stars, save_best_game,
  set_sliders, toss_as_aimed, weight_and_tears,
}

with test_tabs

test "a line appears when its toss lands, has it as it was thrown, and is announced" {
  set_time_limit(120s)
  tab = open_game()
  status = css(".notebook [role=status]")
  set_sliders(tab, toss_of(80, 60, 45, 55))
  wait(4s)
  tab.click("Toss")
  wait(1s)
  set_sliders(tab, toss_of(1, 2, 3, 4))
  expect lines(tab) == [] and not tab.has_text(status, "Toss 1")
  wait(3s)
  expect lines(tab) == ["1 80% 60% 45% 55° 0.408 mm"] and tab.has_text(status, "Toss 1: 0.408 mm")

  tab.click("Start over")
  tab.click("Throw it away")
  expect lines(tab) == []
}

test "the lines say which tosses tore the dough, and add up to the gauge's count" {
  set_time_limit(120s)
  tab = open_game()
  make_tosses(tab, tearing_tosses())
  expect lines(tab) == [
    "1 40% 85% 0% center 0.427 mm",
    "2 40% 85% 0% center 0.246 mm",
    "3 40% 85% 0% center 0.146 mm",
    "4 40% 85% 0% center 44 patches torn",
    "5 40% 25% 0% center 1 patch torn",
  ]
  expect figure(tab, "Torn patches") == "45"
}

fn is_in_view(box: BoundingBox) -> Bool { box.y >= 0.0 and box.y + box.height <= 800.0 }

test "at 1280 by 800, the picture, Toss and the latest line are in view, and Toss stays put" {
  set_time_limit(120s)
  tab = open_game()
  tab.resize(1280, 800)
  button = tab.bounding_box(css("#toss"))
  for number, toss in tearing_tosses() {
    expect is_in_view(button) and tab.bounding_box(css("#toss")) == button
    make_tosses(tab, [toss])
    expect is_in_view(tab.bounding_boxes(css(".notebook tbody tr"))[number])
    expect is_in_view(tab.bounding_box(css("canvas")))
      and is_in_view(tab.bounding_box(css(".gauge")))
  }
}

const play_buttons = css(".notebook td button")

fn open_with_best_game(tosses: [Toss] = opening_then(toss_of(50, 23, 5, 45))) -> BrowserTab {
  tab = open_game()
  save_best_game(tab, :apple, tosses)
  tab
}

fn play_best_from(tab: BrowserTab, number: Int) {
  tab.click("Best game")
  tab.click("Play from here, toss {number}")
}

test "a game's lines have no buttons until it's scored, and they wait while words are marked" {
  set_time_limit(120s)
  tab = open_game()
  for toss in opening_then(toss_of(50, 23, 5, 45))[..4] {
    make_tosses(tab, [toss])
    expect tab.count(play_buttons) == 0
  }

  tab.click(css("#toss"))
  wait(1s)
  expect tab.count(play_buttons) == 0
  expect becomes_true(4s, () => tab.is_visible(css(".results")))
  for leaf in ["This game", "Best game"] {
    tab.click(leaf)
    expect tab.texts(play_buttons) == List.filled(5, "Play from here")
    expect tab.count(css(".notebook td button:disabled")) == 5 and tab.is_disabled("Try again")
  }

  expect becomes_true(4s, () => tab.is_enabled("Try again"))
  expect tab.count(css(".notebook td button:enabled")) == 5
}

test "the best game's last toss can be tried another way, and Try again then starts afresh" {
  set_time_limit(120s)
  tab = open_with_best_game()
  play_best_from(tab, 5)
  expect tab.count(css("dialog")) == 0
    and tab.is_visible("Toss 5 of 5")
    and aim(tab) == "50 23 5 45"
  expect outcomes(tab) == ["0.408 mm", "0.276 mm", "0.194 mm", "0.134 mm"]
  expect tab.count(play_buttons) == 0

  tab.type("Spin", "30")
  toss_as_aimed(tab)
  expect outcomes(tab)[4] == "0.126 mm" and points_and_stars(tab) == ("370", 3)
  expect tab.is_visible("New best game") and tab.is_visible("Your best is 370, out of 370.")

  wait(3s)
  tab.click("Try again")
  expect tab.is_visible("Toss 1 of 5") and lines(tab) == [] and aim(tab) == "40 45 0 90"
  toss_as_aimed(tab)
  expect lines(tab).size == 1 and aim(tab) == "40 45 0 90"
}

test "playing on from a torn sheet shows what making its tosses by hand did" {
  set_time_limit(180s)
  tab = open_game()
  make_tosses(tab, tearing_tosses()[..4])
  set_sliders(tab, tearing_tosses()[4])
  by_hand = tab.texts(css(".advice, .panel > section"))
  toss_as_aimed(tab)
  expect points_and_stars(tab) == ("269", 1)
  wait(3s)

  tab.click("Play from here, toss 5")
  expect tab.is_visible("Toss 5 of 5")
  expect weight_and_tears(tab) == ["330 g, 12 g of it torn", "44"]
  expect tab.texts(css(".advice, .panel > section")) == by_hand

  // The same game again is only a tie.
  toss_as_aimed(tab)
  expect points_and_stars(tab) == ("269", 1) and not tab.is_visible("New best game")
}

test "the toss that tore can be changed, and the sliders move on to the old game's next" {
  set_time_limit(180s)
  tab = open_game()
  make_tosses(tab, tearing_tosses())
  wait(3s)
  tab.click("Play from here, toss 4")
  expect tab.is_visible("Toss 4 of 5") and lines(tab).size == 3
  expect figure(tab, "Torn patches") == "0"

  tab.type("Spin", "50")
  tab.click("Toss")
  wait(1s)
  expect aim(tab) == "40 50 0 90"
  wait(3s)
  expect outcomes(tab)[3] == "0.120 mm" and aim(tab) == "40 25 0 90"
  toss_as_aimed(tab)
  expect outcomes(tab)[4] == "0.111 mm" and points_and_stars(tab) == ("369", 2)
}

test "Play from here asks before it throws away a half-played game" {
  set_time_limit(120s)
  tab = open_with_best_game()
  make_tosses(tab, [toss_of(40, 85, 0, 90)])
  play_best_from(tab, 3)
  tab.click("Keep it")
  tab.click("This game")
  expect tab.is_visible("Toss 2 of 5")
    and outcomes(tab) == ["0.427 mm"]
    and aim(tab) == "40 85 0 90"

  play_best_from(tab, 3)
  tab.click("Throw it away")
  expect tab.is_visible("Toss 3 of 5") and outcomes(tab) == ["0.408 mm", "0.276 mm"]
  expect aim(tab) == "45 70 80 220" and tab.is_focused("Toss")
}

test "the game that was pressed is the one that's followed, whatever another tab saves" {
  set_time_limit(120s)
  tab = open_with_best_game(tosses: tearing_tosses())
  tab.click("Toss")
  wait(500ms)
  play_best_from(tab, 4)
  save_best_game(tab, :apple, opening_then(toss_of(50, 23, 5, 45)))
  tab.click("Throw it away")

  // The toss that was in the air has gone with its game.
  wait(4s)
  expect outcomes(tab) == ["0.427 mm", "0.246 mm", "0.146 mm"] and aim(tab) == "40 85 0 90"
  toss_as_aimed(tab)
  expect aim(tab) == "40 25 0 90"
}

test "the sliders follow an old game from its first toss, until another way of starting" {
  set_time_limit(120s)
  tab = open_with_best_game()
  play_best_from(tab, 1)
  expect tab.is_visible("Toss 1 of 5") and lines(tab) == [] and aim(tab) == "80 60 45 55"
  toss_as_aimed(tab)
  expect aim(tab) == "100 55 85 290"

  tab.click(each("Start over", css("#recipe-cheese")))
  tab.click("Throw it away")
  expect lines(tab) == [] and aim(tab) == "40 45 0 90"
  toss_as_aimed(tab)
  expect aim(tab) == "40 45 0 90"
}

test "a slider that's moved during a flight still goes to the old game's next toss" {
  set_time_limit(120s)
  tab = open_with_best_game()
  play_best_from(tab, 1)
  tab.click("Toss")
  wait(1s)
  tab.type("Spin", "10")
  expect aim(tab) == "80 10 45 55"
  wait(3s)
  expect aim(tab) == "100 55 85 290"
}

test "the notebook works by keyboard" {
  set_time_limit(120s)
  tab = open_with_best_game()
  tab.focus("Color the dough by thickness")
  tab.press("tab")
  tab.press("right")
  for _ in 0..4 {
    if not tab.is_focused("Play from here, toss 2") { tab.press("tab") }
  }

  tab.press("enter")
  expect tab.is_visible("Toss 2 of 5") and tab.is_focused("Toss")
}

test "the longest lines and their buttons fit at any width" {
  set_time_limit(180s)
  tab = open_with_best_game(tosses: List.filled(5, toss_of(100, 100, 100, 359)))
  tab.click("Best game")
  expect outcomes(tab).any(outcome => outcome.size >= "100 patches torn".size)
  height = each(650, 1000)
  for width in List.filled_by(25, i => 320 + 2 * i * i) {
    tab.resize(width, height)
    expect not tab.overflows_horizontally(css("html, .notebook, .notebook div, .notebook td"))
  }
}

test "on a phone, Play from here brings the picture and Toss back into view" {
  set_time_limit(120s)
  tab = open_with_best_game()
  tab.resize(390, 800)
  play_best_from(tab, 5)
  wait(1s)
  expect is_in_view(tab.bounding_box(css("canvas"))) and is_in_view(tab.bounding_box(css("#toss")))
}
