// These make a right triangle that's 2 mm high, so its area is 1,000 times its width.
fn corners(width: Int) -> List<Point> {
  [Point { x: 0, y: 0 }, Point { x: width, y: 0 }, Point { x: 0, y: 2000 }]
}

// This is 1 mm wide and 0.6 mm thick.
fn scrap() -> Sheet {
  Sheet(corners(1000), [Patch { a: 0, b: 1, c: 2, volume: 600_000_000 }])
}

test "twice the area is half the thickness, and the same dough" {
  var sheet = scrap()
  expect sheet.patches[0].thickness(sheet.points) == 600
  sheet.stretch(corners(2000))
  expect sheet.patches[0].thickness(sheet.points) == 300
  expect sheet.volume() == 600_000_000
}

test "dough can be read through only once it's under 0.30 mm" {
  patch = scrap().patches[0]
  expect patch.is_too_thick(corners(2000))
  expect not patch.is_too_thick(corners(2001))
}

test "a patch holds at exactly 0.10 mm, and tears a micron further" {
  var sheet = scrap()
  sheet.stretch(corners(6000))
  expect sheet.torn_count() == 0
  sheet.stretch(corners(6001))
  expect sheet.torn_count() == 1
}

test "a tear stays when the dough springs back, and loses no dough" {
  var sheet = scrap()
  sheet.stretch(corners(7000))
  sheet.stretch(corners(1000))
  expect sheet.torn_count() == 1
  expect sheet.volume() == 600_000_000
}
