import test_tabs { BrowserTab, css, wait }
import ./rules/plays { opening_then, toss_of }
import ./steps { aim, lines, make_tosses, open_game, points_and_stars, progress }

with test_tabs

fn press_twice(tab: BrowserTab, target: Str, key: Str) {
  tab.press_in(target, key)
  wait(100ms)
  tab.press(key)
  wait(1s)
}

test "a key that's pressed twice on Play from here or Try again uses no toss" {
  set_time_limit(180s)
  (key, button, recipe) = each(("enter", "Try again", "Apple"), ("space", "Next recipe", "Cheese"))
  tab = open_game()
  make_tosses(tab, opening_then(toss_of(50, 23, 5, 45)))
  wait(3s)
  press_twice(tab, "Play from here, toss 5", key)
  expect tab.is_visible("Toss onto the table") and progress(tab) == "Apple, Toss 5 of 5"
  expect lines(tab).size == 4 and aim(tab) == "50 23 5 45"

  tab.type("Spin", "30")
  tab.press_in(css("#toss"), key)
  wait(7s)
  expect points_and_stars(tab) == ("370", 3)
  press_twice(tab, button, key)
  wait(3s)
  expect progress(tab) == "{recipe}, Toss 1 of 5" and lines(tab) == []
}
