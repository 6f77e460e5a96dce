fn thicknesses(dough: Sheet) -> List<Int> {
  dough.patches.map(patch => patch.thickness(dough.points))
}

type Grams = Int where 100 <= it <= 1000

test "rolling uses exactly the dough in the ball, and tears none" (grams: Grams, seed: u8) {
  dough = roll_out(Ball { grams, seed, lumpiness: 0.3 })
  expect dough.volume() == grams * volume_per_gram
  expect dough.torn_count() == 0
}

test "a smooth ball rolls out evenly" {
  // 240 ml over an 84-sided figure of radius 270 mm, which has 228,809 mm², is 1.0489 mm deep.
  expect thicknesses(roll_out(Ball { grams: 300 })) == List.filled(6 * 14 * 14, 1048)
}

test "a lumpy ball has thick and thin places, which depend on its seed" {
  lumpy = thicknesses(roll_out(Ball { grams: 300, seed: 1, lumpiness: 0.2 }))
  expect lumpy.any(microns => microns < 950) and lumpy.any(microns => microns > 1150)
  expect lumpy != thicknesses(roll_out(Ball { grams: 300, seed: 2, lumpiness: 0.2 }))
}
