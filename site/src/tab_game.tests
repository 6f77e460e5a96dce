import test_tabs { css, wait }
import ./rules/plays { perfect_tosses, tearing_tosses, toss_of }
import ./steps {
  aim, best_score, blank_tab, lines, make_tosses, open_game, outcomes, points_and_stars, progress,
  set_sliders, sliders, toss_as_aimed, weight_and_tears,
}

with test_tabs

const first_aim = "40 45 0 90"

test "a half-played game carries on after a reload, and its result counts" {
  set_time_limit(120s)
  tab = open_game()
  make_tosses(tab, perfect_tosses(:apple)[..2])
  before = tab.texts(css(".advice, .panel > section"))
  tab.reload()
  expect progress(tab) == "Apple, Toss 3 of 5" and outcomes(tab) == ["0.408 mm", "0.276 mm"]
  expect aim(tab) == "100 55 85 290" and sliders(tab)[3] == "left, 290°"
  expect tab.texts(css(".advice, .panel > section")) == before and tab.count(css("dialog")) == 0

  make_tosses(tab, perfect_tosses(:apple)[2..])
  expect outcomes(tab)[2..] == ["0.194 mm", "0.134 mm", "0.126 mm"]
  expect points_and_stars(tab) == ("370", 3) and tab.is_visible("New best game")
}

test "tears outlast two reloads, but an untossed aim and a game that's thrown away don't" {
  set_time_limit(120s)
  tab = open_game()
  tab.click(css("#recipe-cheese"))
  make_tosses(tab, [toss_of(100, 63, 36, 70), toss_of(100, 100, 82, 70)])
  tab.type("Spin", "10")
  tab.reload()
  tab.reload()
  expect progress(tab) == "Cheese, Toss 3 of 5" and outcomes(tab) == ["0.384 mm", "41 patches torn"]
  expect weight_and_tears(tab) == ["320 g, 11 g of it torn", "41"] and sliders(tab)[1] == "100%"

  tab.click("Start over")
  tab.click("Keep it")
  tab.reload()
  expect progress(tab) == "Cheese, Toss 3 of 5"

  tab.click("Start over")
  tab.click("Throw it away")
  tab.reload()
  expect progress(tab) == "Cheese, Toss 1 of 5" and lines(tab) == []
  expect weight_and_tears(tab) == ["320 g", "0"] and sliders(tab) == ["40%", "45%", "0%", "center"]
}

test "a recipe that has only been chosen stays chosen" {
  set_time_limit(120s)
  tab = open_game()
  tab.click(css("#recipe-cherry"))
  tab.type("Lift", "10")
  tab.reload()
  expect progress(tab) == "Cherry, Toss 1 of 5" and aim(tab) == first_aim
}

test "a game is no best until it's scored, then gives way to fresh dough, and damage costs no best" {
  set_time_limit(180s)
  toss = toss_of(40, 65, 0, 90)
  tab = open_game()
  tab.click(css("#recipe-cherry"))
  make_tosses(tab, List.filled(4, toss))
  tab.reload()
  noted: List<Text> = ["0.472 mm", "0.306 mm", "0.201 mm", "0.137 mm", "10 patches torn"]
  expect progress(tab) == "Cherry, Toss 5 of 5" and outcomes(tab) == noted[..4]
  expect tab.count(css(".recipes .earned")) == 0 and best_score(tab) == "none"
  expect tab.stored_keys(:local) == []

  toss_as_aimed(tab)
  expect outcomes(tab) == noted
  expect points_and_stars(tab) == ("325", 1) and tab.is_visible("New best game")
  wait(3s)
  tab.reload()
  expect progress(tab) == "Cherry, Toss 1 of 5" and lines(tab) == [] and aim(tab) == first_aim
  expect best_score(tab) == "Cherry: 325 points, 1 of 3 stars" and outcomes(tab) == noted

  make_tosses(tab, [toss])
  kept = tab.stored(:session, key) else panic("no game was kept")
  bests = tab.stored(:local, "bests")
  for damaged in [kept.replace(`"lift":40`, `"lift":101`), kept.replace("cherry", "plum"), "\{"] {
    tab.store(:session, key, damaged)
    tab.reload()
    expect progress(tab) == "Apple, Toss 1 of 5" and lines(tab) == [] and aim(tab) == first_aim
    tab.click(css("#recipe-cherry"))
    expect tab.count(css("#recipe-cherry .earned")) == 1 and tab.stored(:local, "bests") == bests
    expect best_score(tab) == "Cherry: 325 points, 1 of 3 stars"
  }
}

test "the sliders go on following an old game" {
  set_time_limit(180s)
  tab = open_game()
  make_tosses(tab, tearing_tosses())
  expect points_and_stars(tab) == ("269", 1)
  wait(3s)
  tab.click("Play from here, toss 4")
  tab.reload()
  expect progress(tab) == "Apple, Toss 4 of 5" and aim(tab) == "40 85 0 90"
  expect outcomes(tab) == ["0.427 mm", "0.246 mm", "0.146 mm"]

  tab.type("Spin", "50")
  toss_as_aimed(tab)
  expect outcomes(tab)[3] == "0.120 mm" and aim(tab) == "40 25 0 90"
  tab.reload()
  expect outcomes(tab)[3] == "0.120 mm" and aim(tab) == "40 25 0 90"
  toss_as_aimed(tab)
  expect outcomes(tab)[4] == "0.111 mm" and points_and_stars(tab) == ("369", 2)

  // A scored game follows nothing any more.
  tab.reload()
  expect progress(tab) == "Apple, Toss 1 of 5" and aim(tab) == first_aim
}

test "each tab has its own game" {
  set_time_limit(120s)
  first = open_game()
  first.click(css("#recipe-cheese"))
  make_tosses(first, [toss_of(100, 63, 36, 70)])
  second = open_game()
  expect progress(second) == "Apple, Toss 1 of 5"
  make_tosses(second, [toss_of(40, 45, 0, 90)])
  for tab in [first, second] { tab.reload() }
  expect progress(first) == "Cheese, Toss 2 of 5" and outcomes(first) == ["0.384 mm"]
  expect progress(second) == "Apple, Toss 2 of 5" and outcomes(second) == ["0.621 mm"]
}

test "the game still plays if the storage is full from the start" {
  set_time_limit(120s)
  tab = blank_tab()
  tab.set_storage_full(true)
  tab.visit("/")
  make_tosses(tab, perfect_tosses(:apple))
  expect points_and_stars(tab) == ("370", 3) and tab.stored_keys(:session) == []
}

test "if the storage fills up, a reload brings back no older state of the game" {
  set_time_limit(120s)
  tab = open_game()
  tab.click(css("#recipe-cheese"))
  toss_as_aimed(tab)
  tab.set_storage_full(true)
  if each(false, true) {
    toss_as_aimed(tab)
  } else {
    tab.click("Start over")
    tab.click("Throw it away")
  }

  tab.reload()
  expect progress(tab) == "Apple, Toss 1 of 5" and lines(tab) == []
}

test "a reload in mid-air lands the toss, so it takes back neither that nor its tears" {
  set_time_limit(120s)
  tab = open_game()
  tab.click(css("#recipe-cheese"))
  make_tosses(tab, [toss_of(100, 63, 36, 70)])
  set_sliders(tab, toss_of(100, 100, 82, 70))
  tab.click("Toss")
  wait(each(0s, 2s))
  tab.type("Spin", "10")
  expect tab.is_visible("In the air…")
  tab.reload()
  expect progress(tab) == "Cheese, Toss 3 of 5" and outcomes(tab) == ["0.384 mm", "41 patches torn"]
  expect aim(tab) == "100 100 82 70" and not tab.is_visible("In the air…")
}

test "a reload during the last toss opens on the score, which counts" {
  set_time_limit(120s)
  tab = open_game()
  make_tosses(tab, perfect_tosses(:apple)[..4])
  set_sliders(tab, perfect_tosses(:apple)[4])
  tab.click(css("#toss"))
  wait(1s)
  expect tab.is_visible("In the air…") and tab.stored_keys(:local) == []
  tab.reload()
  expect outcomes(tab)[4] == "0.126 mm" and points_and_stars(tab) == ("370", 3)
  expect tab.is_visible("New best game") and tab.is_disabled("Try again")

  // The words are still being marked, but the game has been scored.
  tab.reload()
  expect progress(tab) == "Apple, Toss 1 of 5" and tab.count(css("#recipe-apple .earned")) == 3
  expect best_score(tab) == "Apple: 370 points, 3 of 3 stars"
}
