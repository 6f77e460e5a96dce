import test_tabs { TestColor, css, open_tab, wait }

with test_tabs

test "the table has a blue cloth" {
  tab = open_tab("/")
  box = tab.bounding_box(css("canvas"))
  color = tab.color_at(css("canvas"), box.width * 0.21, box.height * 0.5)
  expect color == TestColor { r: 0x7f, g: 0xb0, b: 0xd8, a: 255 }
}

test "fresh dough hides the cloth in the middle of the table" {
  tab = open_tab("/")
  box = tab.bounding_box(css("canvas"))
  color = tab.color_at(css("canvas"), box.width * 0.5, box.height * 0.5)
  expect color.r > 230 and color.g > 200 and color.b < 190
}

test "a toss spreads the dough over more of the cloth" {
  tab = open_tab("/")
  tab.set_frame_rate(4)
  box = tab.bounding_box(css("canvas"))
  expect tab.color_at(css("canvas"), box.width * 0.67, box.height * 0.5).r < 150
  tab.click("Toss")
  wait(4s)
  expect tab.color_at(css("canvas"), box.width * 0.67, box.height * 0.5).r > 200
}
