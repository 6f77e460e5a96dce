import test_tabs { css }
import ./rules/plays { toss_of }
import ./steps { figure, make_tosses, open_game }

with test_tabs

test "the help gives the limits, explains the notebook, and closes" {
  set_time_limit(120s)
  tab = open_game()
  tab.click("How to play")
  expect tab.has_text(css("dialog"), "tears for good under 0.10 mm")
  expect tab.has_text(css("dialog"), "thinner than 0.30 mm")
  expect tab.has_text(css("dialog"), "The whole box round a word counts")
  expect tab.has_text(css("dialog"), "More stars win, and then more points")
  expect tab.has_text(css("dialog"), "Play from here, on a line of a finished game")
  expect tab.has_text(css("dialog"), "A reload keeps your half-played game")
  tab.click("To the kitchen")
  expect tab.count(css("dialog")) == 0
}

test "reading the help leaves a half-played game as it was" {
  set_time_limit(120s)
  tab = open_game()
  make_tosses(tab, List.filled(4, toss_of(40, 85, 0, 90)))
  tab.click("How to play")
  tab.click("To the kitchen")
  expect tab.is_visible("Toss 5 of 5") and figure(tab, "Torn patches") == "44"
}
