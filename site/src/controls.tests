import test_tabs { wait }
import ./rules/plays { toss_of }
import ./steps { open_game, set_sliders, sliders, tosses_made }

with test_tabs

test "the sliders say what they're set to" {
  set_time_limit(120s)
  tab = open_game()
  set_sliders(tab, toss_of(10, 20, 30, 225))
  expect sliders(tab) == ["10%", "20%", "30%", "near left, 225°"]
}

test "a centered grip has no side, and the slider keeps its setting" {
  set_time_limit(120s)
  (bearing, side) = each((45, "far right"), (90, "right"), (225, "near left"))
  tab = open_game()
  set_sliders(tab, toss_of(10, 20, 0, bearing))
  expect sliders(tab)[3] == "center" and tab.attribute("Grip side", "aria-valuetext") == "center"
  expect tab.value("Grip side") == "{bearing}"
  tab.type("Grip off center", "1")
  expect sliders(tab)[3] == "{side}, {bearing}°"
  expect tab.attribute("Grip side", "aria-valuetext") == "{side}, {bearing} degrees"
}

test "each side has its name from its first degree to its last" {
  set_time_limit(120s)
  tab = open_game()
  tab.type("Grip off center", "50")
  for (side, first, last) in [
    ("far side", 0, 22), ("far right", 23, 67), ("right", 68, 112),
    ("near right", 113, 157), ("near side", 158, 202), ("near left", 203, 247),
    ("left", 248, 292), ("far left", 293, 337), ("far side", 338, 359),
  ] {
    for bearing in [first, last] {
      tab.type("Grip side", "{bearing}")
      expect sliders(tab)[3] == "{side}, {bearing}°"
    }
  }
}

test "the longest side moves neither its slider nor Toss, at any width" {
  set_time_limit(120s)
  tab = open_game()
  for width in [320, 360, 390, 450, 700, 1280] {
    tab.resize(width, 800)
    set_sliders(tab, toss_of(40, 45, 0, 157))
    centered = (tab.bounding_box("Grip side"), tab.bounding_box("Toss"))
    tab.type("Grip off center", "1")
    expect sliders(tab)[3] == "near right, 157°"
    expect (tab.bounding_box("Grip side"), tab.bounding_box("Toss")) == centered
  }
}

test "a double click makes one toss" {
  set_time_limit(120s)
  tab = open_game()
  tab.double_click("Toss")
  expect tab.is_visible("In the air…") and tab.is_visible("Toss 1 of 5")
  wait(8s)
  expect tab.is_visible("Toss 2 of 5") and tosses_made(tab) == 1
}
