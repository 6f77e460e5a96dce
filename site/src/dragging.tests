import test_tabs { BrowserTab, css, wait }
import ./steps { color_at, lines, open_game, pixel, sliders, tosses_made }

with test_tabs

fn point_at(tab: BrowserTab, x: F64, y: F64) {
  (across, down) = pixel(tab, x, y)
  tab.point_at(css("canvas"), across, down)
}

// This drags from the middle of the dough for full lift and half spin, and doesn't let go.
fn wind_up(tab: BrowserTab) {
  point_at(tab, 500.0, 375.0)
  tab.pointer_down()
  point_at(tab, 370.0, 100.0)
  expect sliders(tab)[..2] == ["100%", "50%"]
}

test "a click moves the grip and its marker, and doesn't toss" {
  set_time_limit(120s)
  tab = open_game()
  point_at(tab, 400.0, 375.0)
  tab.pointer_down()
  tab.pointer_up()
  expect sliders(tab)[..2] == ["40%", "45%"] and sliders(tab)[3] == "left, 270°"
  expect color_at(tab, 400.0, 375.0).g < 80 and color_at(tab, 500.0, 385.0).g > 180
  expect tosses_made(tab) == 0
}

test "dragging up and letting go tosses" {
  set_time_limit(120s)
  tab = open_game()
  wind_up(tab)
  tab.pointer_up()
  expect tab.is_visible("In the air…") and sliders(tab)[..2] == ["100%", "50%"]
}

test "dragging back down, or Escape, calls the toss off" {
  set_time_limit(120s)
  tab = open_game()
  wind_up(tab)
  if each(true, false) { point_at(tab, 450.0, 400.0) } else { tab.press("escape") }
  tab.pointer_up()
  expect tosses_made(tab) == 0 and sliders(tab)[..2] == ["40%", "45%"]
}

test "a dragged toss gets a line, and one that's called off doesn't" {
  set_time_limit(120s)
  tab = open_game()
  wind_up(tab)
  tab.press("escape")
  tab.pointer_up()
  wait(4s)
  expect lines(tab) == []
  wind_up(tab)
  tab.pointer_up()
  wait(4s)
  expect lines(tab).size == 1 and lines(tab)[0].starts_with("1 100% 50% ")
}

test "a drag that starts away from the dough does nothing" {
  set_time_limit(120s)
  tab = open_game()
  point_at(tab, 900.0, 700.0)
  tab.pointer_down()
  point_at(tab, 800.0, 300.0)
  tab.pointer_up()
  expect tosses_made(tab) == 0 and sliders(tab) == ["40%", "45%", "0%", "center"]
}

test "a drag that's overtaken by the Toss button doesn't toss again" {
  set_time_limit(120s)
  tab = open_game()
  wind_up(tab)
  tab.press_in("Toss", "enter")
  wait(4s)
  tab.pointer_up()
  expect tosses_made(tab) == 1
}

test "neither a second finger nor an interrupted touch tosses" {
  set_time_limit(120s)
  tab = open_game()
  (x, y) = pixel(tab, 500.0, 375.0)
  tab.finger_down(css("canvas"), x, y)
  tab.finger_move(css("canvas"), x, 20.0)
  tab.finger_down(css("canvas"), x + 40.0, y, finger: 2)
  tab.finger_up(finger: 2)
  expect tosses_made(tab) == 0 and sliders(tab)[..2] == ["100%", "0%"]
  tab.cancel_touch()
  expect tosses_made(tab) == 0 and sliders(tab)[..2] == ["40%", "45%"]
}

// This event is all that the page hears if a menu or another window takes the release.
test "a drag whose release was never heard doesn't toss at the next one" {
  set_time_limit(120s)
  tab = open_game()
  point_at(tab, 500.0, 375.0)
  tab.pointer_down()
  tab.fire_event(css("canvas"), "lostpointercapture")
  point_at(tab, 900.0, 100.0)
  tab.pointer_up()
  expect tosses_made(tab) == 0 and sliders(tab)[..2] == ["40%", "45%"]
}

type DragStep = up | down | escape | cancel | lose_pointer

test "a drag tosses just if it's let go high up, and nothing has interrupted it" {
  set_time_limit(240s)
  (first, second) = (DragStep.all[each(0..5)], DragStep.all[each(0..5)])
  tab = open_game()
  wind_up(tab)
  for step in [first, second] {
    match step {
      :up => point_at(tab, 630.0, 100.0)
      :down => point_at(tab, 700.0, 500.0)
      :escape => tab.press("escape")
      :cancel => tab.fire_event(css("canvas"), "pointercancel")
      :lose_pointer => tab.fire_event(css("canvas"), "lostpointercapture")
    }
  }

  tab.pointer_up()
  if first is :up | :down and second == :up {
    expect tosses_made(tab) == 1 and sliders(tab)[..2] == ["100%", "50%"]
  } else {
    expect tosses_made(tab) == 0 and sliders(tab)[..2] == ["40%", "45%"]
  }
}
