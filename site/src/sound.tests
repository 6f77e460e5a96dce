import test_tabs
import ./steps { open_game }

with test_tabs

test "muting outlasts a reload" {
  set_time_limit(120s)
  tab = open_game()
  tab.click("Mute")
  tab.reload()
  tab.click("Unmute")
  expect tab.is_visible("Mute")
}
