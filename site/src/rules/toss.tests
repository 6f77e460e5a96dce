import ./plays { disc }

test "a grip goes clockwise from the far side, and up to 85% of the 270 mm to the rim" {
  expect (Grip { reach: 100, bearing: 0 }.place_on(disc) - vec2(0.0, -229.5)).length() < 0.01
  expect (Grip { reach: 40, bearing: 90 }.place_on(disc) - vec2(91.8, 0.0)).length() < 0.01
  expect Grip { reach: 0, bearing: 200 }.place_on(disc).length() == 0.0
}

test "pointing at a grip chooses that grip" (grip: Grip) {
  chosen = Grip.nearest(grip.place_on(disc), disc)
  expect chosen == if grip.reach == 0 { centered } else { grip }
}

test "pointing off the dough grips the nearest side" {
  expect Grip.nearest(vec2(-900.0, 0.0), disc) == Grip { reach: 100, bearing: 270 }
}

test "a grip over a hole takes hold of the hole's lip" {
  patches = disc.patches.map(patch => {
    sheet.Patch { ..patch, is_torn: patch.shape(disc.points).middle().x > 100.0 }
  })

  place = Grip { reach: 100, bearing: 90 }.place_on(Sheet(disc.points, patches))
  expect 80.0 < place.x <= 100.0 and place.y.abs() < 50.0
}
