import test_tabs { BrowserTab, css, wait }
import ./rules/plays { still, tearing_tosses, toss_of }
import ./steps { color_at, make_tosses, open_game, pixel, save_best_game, set_sliders, shows_cloth }

with test_tabs

// Returns where the forecast's red line is, in a strip across the middle of the picture.
fn line_x(tab: BrowserTab, from: Int = 640, to: Int = 790) -> F64? {
  (scale, _) = pixel(tab, 1.0, 1.0)
  for y in [372.0, 375.5, 379.0, 382.5] {
    for x in from..to by 2 {
      color = tab.color_at(css("canvas"), F64(x) * scale, y * scale)
      if color.r > color.g + 70 { return F64(x) }
    }
  }

  none
}

test "the dashed line follows the aim, and the rim lands on it" {
  set_time_limit(120s)
  tab = open_game()
  wait(3s)
  gentle = line_x(tab) else panic("there's no line")
  set_sliders(tab, toss_of(70, 80, 40, 90))
  wait(6s)
  hard = line_x(tab) else panic("there's no line")
  expect hard > gentle + 30.0

  tab.click("Toss")
  wait(4s)
  expect not shows_cloth(tab, hard - 6.0, 375.0) and shows_cloth(tab, hard + 12.0, 375.0)
}

test "the dashed line still goes round the sheet when a scrap has torn off it" {
  set_time_limit(120s)
  tab = open_game()
  tab.click(css("#recipe-cheese"))
  make_tosses(tab, [toss_of(100, 63, 36, 70), toss_of(100, 100, 82, 70)])
  set_sliders(tab, toss_of(0, 30, 0, 90))
  wait(8s)
  expect line_x(tab, from: 100, to: 170) is not none
}

test "the dashed line is for the new dough, when Play from here keeps the toss's number and aim" {
  set_time_limit(120s)
  tab = open_game()
  save_best_game(tab, :apple, [toss_of(70, 80, 40, 90)] + List.filled(4, still))
  make_tosses(tab, [still])
  wait(3s)
  expect line_x(tab, from: 690) is none
  tab.click("Best game")
  tab.click("Play from here, toss 2")
  tab.click("Throw it away")
  wait(3s)
  expect line_x(tab, from: 690) is not none
}

// Returns whether any dash crosses this strip, which is halfway across the picture.
fn has_dashes(tab: BrowserTab, top: Int, bottom: Int) -> Bool {
  [496.0, 500.0, 504.0, 508.0].any(x => {
    List.filled_by(bottom - top, i => color_at(tab, x, F64(top + i))).any(it => it.r > it.g + 60)
  })
}

test "before the last toss, the far dashes are on the table's edge, and not the held sheet's" {
  set_time_limit(120s)
  tab = open_game()
  save_best_game(tab, :apple, tearing_tosses())
  tab.click("Best game")
  tab.click("Play from here, toss 5")
  wait(6s)
  expect has_dashes(tab, 252, 264) and not has_dashes(tab, 135, 148)
}
