import test_tabs { BoundingBox, css, wait }
import ./rules/plays { tearing_tosses, toss_of }
import ./steps { lines, make_tosses, open_game, set_sliders }

with test_tabs

test "a line appears when its toss lands, has it as it was thrown, and is announced" {
  set_time_limit(120s)
  tab = open_game()
  status = css(".notebook [role=status]")
  set_sliders(tab, toss_of(80, 60, 45, 55))
  wait(4s)
  tab.click("Toss")
  wait(1s)
  set_sliders(tab, toss_of(1, 2, 3, 4))
  expect lines(tab) == [] and not tab.has_text(status, "Toss 1")
  wait(3s)
  expect lines(tab) == ["1 80% 60% 45% 55° 0.408 mm"] and tab.has_text(status, "Toss 1: 0.408 mm")

  tab.click("Start over")
  tab.click("Throw it away")
  expect lines(tab) == []
}

test "the lines say which tosses tore the dough, and add up to the gauge's count" {
  set_time_limit(120s)
  tab = open_game()
  make_tosses(tab, tearing_tosses())
  expect lines(tab) == [
    "1 40% 85% 0% center 0.427 mm",
    "2 40% 85% 0% center 0.246 mm",
    "3 40% 85% 0% center 0.146 mm",
    "4 40% 85% 0% center 44 patches torn",
    "5 40% 25% 0% center 1 patch torn",
  ]
  expect tab.texts(css(".facts dd"))[3] == "45"
}

fn is_in_view(box: BoundingBox) -> Bool { box.y >= 0.0 and box.y + box.height <= 800.0 }

test "at 1280 by 800, the picture, Toss and the latest line are in view, and Toss stays put" {
  set_time_limit(120s)
  tab = open_game()
  tab.resize(1280, 800)
  button = tab.bounding_box(css("#toss"))
  for number, toss in tearing_tosses() {
    expect is_in_view(button) and tab.bounding_box(css("#toss")) == button
    make_tosses(tab, [toss])
    expect is_in_view(tab.bounding_boxes(css(".notebook tbody tr"))[number])
    expect is_in_view(tab.bounding_box(css("canvas")))
      and is_in_view(tab.bounding_box(css(".gauge")))
  }
}
