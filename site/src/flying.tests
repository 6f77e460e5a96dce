import test_tabs { wait }
import ./steps { open_game, shows_cloth }

with test_tabs

test "dough waits in the air while the tab is hidden" {
  set_time_limit(120s)
  tab = open_game()
  tab.click("Toss")
  wait(500ms)
  tab.hide()
  wait(1m)
  tab.show()
  wait(500ms)
  expect tab.is_visible("In the air…")
  wait(3s)
  expect tab.is_visible("Toss 2 of 5")
}

test "starting over in mid-air gives fresh dough, which stays put" {
  set_time_limit(120s)
  tab = open_game()
  tab.click("Toss")
  wait(1s)
  tab.click("Start over")
  tab.click("Throw it away")
  wait(4s)
  expect tab.is_visible("Toss 1 of 5") and shows_cloth(tab, 670.0, 375.0)
}

test "the camera follows the toss, unless the player has asked for less motion" {
  set_time_limit(120s)
  is_reduced = each(false, true)
  tab = open_game()
  tab.set_reduced_motion(is_reduced)
  tab.click("Toss")
  wait(1s)
  expect shows_cloth(tab, 210.0, 375.0) == is_reduced
}
