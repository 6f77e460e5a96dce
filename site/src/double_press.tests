import test_tabs { BrowserTab, css, wait }
import ./rules/plays { opening_then, still, toss_of }
import ./steps {
  aim, blank_tab, keep_game, lines, make_tosses, open_game, points_and_stars, progress,
  save_best_game, tosses_made,
}

with test_tabs

fn press_twice(tab: BrowserTab, target: Str, key: Str) {
  tab.press_in(target, key)
  wait(100ms)
  tab.press(key)
  wait(1s)
}

test "a key that's pressed twice on Play from here or Try again uses no toss" {
  set_time_limit(180s)
  (key, button, recipe) = each(("enter", "Try again", "Apple"), ("space", "Next recipe", "Cheese"))
  tab = open_game()
  make_tosses(tab, opening_then(toss_of(50, 23, 5, 45)))
  wait(3s)
  press_twice(tab, "Play from here, toss 5", key)
  expect tab.is_visible("Toss onto the table") and progress(tab) == "Apple, Toss 5 of 5"
  expect lines(tab).size == 4 and aim(tab) == "50 23 5 45"

  tab.type("Spin", "30")
  tab.press_in(css("#toss"), key)
  wait(7s)
  expect points_and_stars(tab) == ("370", 3)
  press_twice(tab, button, key)
  wait(3s)
  expect progress(tab) == "{recipe}, Toss 1 of 5" and lines(tab) == []
}

// The last of the buttons begins the game, which then has `made` tosses.
table Beginning   | buttons: List<Text>             | is_from_score: Bool            | made: Int {
  try_again       | ["Try again"]                   | true                           | 0
  next_recipe     | ["Next recipe"]                 | true                           | 0
  play_on         | ["Play from here, toss 2"]      | true                           | 1
  play_on_instead | ["Best game", "Play from here, toss 2", "Throw it away"] | false | 1
  start_over      | ["Start over", "Throw it away"] | false                          | 0
  other_recipe    | [css("#recipe-cherry")]         | true                           | 0
}

// Returns a tab in which only the last button is left to press, and has the focus.
fn about_to_begin(way: Beginning) -> BrowserTab {
  tosses = List.filled(5, still)
  tab = blank_tab()
  keep_game(tab, tosses[..if way.is_from_score { 5 } else { 1 }])
  save_best_game(tab, :apple, tosses)
  tab.visit("/")
  wait(3s)
  for i, button in way.buttons {
    if i + 1 < way.buttons.size { tab.click(button) } else { tab.focus(button) }
  }

  tab
}

test "however a game begins, no key tosses for half a second, and then one does" {
  set_time_limit(240s)
  way = Beginning.all[each(0..Beginning.all.size)]
  key = each("enter", "space")
  tab = about_to_begin(way)
  tab.press(key)
  for pause in [0ms, 100ms, 390ms] {
    wait(pause)
    for again in ["enter", "space"] { tab.press(again) }
    expect tosses_made(tab) == way.made
  }

  wait(20ms)

  // Each of those presses was on Start over, and began another game.
  if way == :start_over { wait(490ms) }

  // These two leave the focus in the header.
  if way is :start_over | :other_recipe { tab.focus("Toss") }
  tab.press(key)
  expect tosses_made(tab) == way.made + 1
}

test "nor does a first or second press that's held down for longer" {
  set_time_limit(120s)
  tab = about_to_begin(:try_again)
  if each(false, true) { tab.press("enter") }
  tab.key_down("enter")
  for _ in 0..3 {
    wait(400ms)
    tab.key_repeat("enter")
  }

  tab.key_up("enter")
  expect tosses_made(tab) == 0
  tab.press("enter")
  expect tosses_made(tab) == 1
}
