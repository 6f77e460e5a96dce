import test_tabs { css }
import ./rules/plays { toss_of }
import ./steps { make_tosses, open_game, progress }

with test_tabs

test "changing the recipe in the middle of a game asks first" {
  set_time_limit(120s)
  tab = open_game()
  make_tosses(tab, [toss_of(0, 30, 0, 90)])
  tab.click(css("#recipe-cherry"))
  tab.click("Keep it")
  expect tab.is_visible("Toss 2 of 5") and tab.is_visible("120 × 76 cm")
  tab.click(css("#recipe-cherry"))
  tab.click("Throw it away")
  expect tab.is_visible("Toss 1 of 5") and tab.is_visible("124 × 86 cm") and tab.is_visible("360 g")
}

test "the chosen recipe's button does nothing, and the thickness colors last until a reload" {
  set_time_limit(120s)
  colors = "Color the dough by thickness"
  tab = open_game()
  tab.click(colors)
  make_tosses(tab, [toss_of(40, 45, 0, 90)])
  tab.click(css("#recipe-apple"))
  expect tab.count(css("dialog")) == 0 and progress(tab) == "Apple, Toss 2 of 5"
  tab.click(css("#recipe-cheese"))
  expect tab.has_text(css("dialog"), "Throw this sheet away?")
  tab.click("Throw it away")
  expect progress(tab) == "Cheese, Toss 1 of 5" and tab.is_checked(colors)
  tab.reload()
  expect progress(tab) == "Cheese, Toss 1 of 5" and not tab.is_checked(colors)
}

test "the help button is on a narrow phone's screen" {
  set_time_limit(120s)
  tab = open_game()
  tab.resize(320, 568)
  button = tab.bounding_box("How to play")
  expect button.x + button.width <= 320.0
}
