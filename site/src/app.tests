import test_tabs { css, wait }
import ./rules/plays { still, toss_of }
import ./steps { make_tosses, open_game, set_sliders, shows_cloth, sliders, tosses_made }

with test_tabs

const middling = toss_of(50, 50, 0, 90)

test "dough hides the middle of the cloth, and a toss spreads it further" {
  set_time_limit(120s)
  tab = open_game()
  expect not shows_cloth(tab, 500.0, 375.0) and shows_cloth(tab, 670.0, 375.0)
  make_tosses(tab, [middling])
  expect not shows_cloth(tab, 670.0, 375.0) and shows_cloth(tab, 210.0, 375.0)
}

test "the sliders say what they're set to" {
  set_time_limit(120s)
  tab = open_game()
  set_sliders(tab, toss_of(10, 20, 30, 225))
  expect sliders(tab) == ["10%", "20%", "30%", "near left, 225°"]
}

test "a centered grip has no side, and the slider keeps its setting" {
  set_time_limit(120s)
  (bearing, side) = each((45, "far right"), (90, "right"), (225, "near left"))
  tab = open_game()
  set_sliders(tab, toss_of(10, 20, 0, bearing))
  expect sliders(tab)[3] == "center" and tab.attribute("Grip side", "aria-valuetext") == "center"
  expect tab.value("Grip side") == "{bearing}"
  tab.type("Grip off center", "1")
  expect sliders(tab)[3] == "{side}, {bearing}°"
  expect tab.attribute("Grip side", "aria-valuetext") == "{side}, {bearing} degrees"
}

test "the longest side moves neither its slider nor Toss, at any width" {
  set_time_limit(120s)
  tab = open_game()
  for width in [320, 360, 390, 450, 700, 1280] {
    tab.resize(width, 800)
    set_sliders(tab, toss_of(40, 45, 0, 157))
    centered = (tab.bounding_box("Grip side"), tab.bounding_box("Toss"))
    tab.type("Grip off center", "1")
    expect sliders(tab)[3] == "near right, 157°"
    expect (tab.bounding_box("Grip side"), tab.bounding_box("Toss")) == centered
  }
}

test "a double click makes one toss" {
  set_time_limit(120s)
  tab = open_game()
  tab.double_click("Toss")
  expect tab.is_visible("In the air…") and tab.is_visible("Toss 1 of 5")
  wait(8s)
  expect tab.is_visible("Toss 2 of 5") and tosses_made(tab) == 1
}

test "dough waits in the air while the tab is hidden" {
  set_time_limit(120s)
  tab = open_game()
  tab.click("Toss")
  wait(500ms)
  tab.hide()
  wait(1m)
  tab.show()
  wait(500ms)
  expect tab.is_visible("In the air…")
  wait(3s)
  expect tab.is_visible("Toss 2 of 5")
}

test "starting over in mid-air gives fresh dough, which stays put" {
  set_time_limit(120s)
  tab = open_game()
  tab.click("Toss")
  wait(1s)
  tab.click("Start over")
  tab.click("Throw it away")
  wait(4s)
  expect tab.is_visible("Toss 1 of 5") and shows_cloth(tab, 670.0, 375.0)
}

test "a phone shows the picture and the Toss button at once" {
  set_time_limit(120s)
  tab = open_game()
  tab.resize(390, 844)
  button = tab.bounding_box("Toss")
  expect not tab.overflows_horizontally(css("html"))
  expect button.y + button.height - tab.bounding_box(css("canvas")).y < 700.0
}

test "nothing spills sideways at any width, while aiming or with the score" {
  set_time_limit(240s)
  tab = open_game()
  make_tosses(tab, List.filled(each(0, 5), middling))
  widths = List.filled_by(25, i => 320 + 2 * i * i)
  too_narrow = widths.filter(width => {
    [360, 1000].any(height => {
      tab.resize(width, height)
      tab.overflows_horizontally(css("html, header, section"))
    })
  })

  expect too_narrow == []
}

test "Oma mentions a tear after the toss that made it, and not after the next" {
  set_time_limit(120s)
  tab = open_game()
  make_tosses(tab, List.filled(2, toss_of(100, 100, 100, 90)))
  expect tab.has_text(css(".advice"), "That tear is there for good.")
  make_tosses(tab, [still])
  expect not tab.has_text(css(".advice"), "That tear is there for good.")
}

test "the camera follows the toss, unless the player has asked for less motion" {
  set_time_limit(120s)
  is_reduced = each(false, true)
  tab = open_game()
  tab.set_reduced_motion(is_reduced)
  tab.click("Toss")
  wait(1s)
  expect shows_cloth(tab, 210.0, 375.0) == is_reduced
}

test "random clicking and typing never breaks the page" {
  set_time_limit(240s)
  open_game().run_random_steps(30)
}
