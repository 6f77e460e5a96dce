import test_tabs { TestColor, css, open_tab }

with test_tabs

test "the table has a blue cloth" {
  tab = open_tab("/")
  box = tab.bounding_box(css("canvas"))
  color = tab.color_at(css("canvas"), box.width * 0.21, box.height * 0.5)
  expect color == TestColor { r: 0x7f, g: 0xb0, b: 0xd8, a: 255 }
}

test "fresh dough hides the cloth in the middle of the table" {
  tab = open_tab("/")
  box = tab.bounding_box(css("canvas"))
  color = tab.color_at(css("canvas"), box.width * 0.5, box.height * 0.5)
  expect color.r > 230 and color.g > 200 and color.b < 190
}
