import ./plays { disc }
import ./toss { Grip, centered }

fn tossed(start: Sheet, toss: Toss, seconds: F64 = 99.0) -> Sheet {
  var dough = copy start, flight = Flight(start, toss)
  while not flight.is_over() and flight.seconds() < seconds { dough.stretch(flight.step(dough)) }
  dough
}

fn extent(dough: Sheet, x: F64, y: F64) -> F64 {
  dough.points.map(point => point.in_mm().dot(vec2(x, y))).max() else 0.0
}

// Returns the thickness of the patch that began nearest to this place on the disc.
fn thickness_from(dough: Sheet, x: F64, y: F64) -> Int {
  patch = dough.patches.min_by(patch => (patch.shape(disc.points).middle() - vec2(x, y)).length())
  (patch else panic("there's no dough")).thickness(dough.points)
}

test "with no spin and a centered grip, the dough comes down as it went up" {
  expect tossed(disc, Toss { lift: 100, spin: 0, grip: centered }) == disc
}

test "more spin spreads it further, and so does more lift" {
  gentle = area_mm(tossed(disc, Toss { lift: 30, spin: 30, grip: centered }))
  expect gentle > area_mm(disc)
  expect area_mm(tossed(disc, Toss { lift: 30, spin: 60, grip: centered })) > gentle
  expect area_mm(tossed(disc, Toss { lift: 60, spin: 30, grip: centered })) > gentle
}

test "it keeps most of its stretch, but not all" {
  toss = Toss { lift: 50, spin: 80, grip: centered }
  gained = area_mm(tossed(disc, toss, seconds: toss.seconds_aloft())) - area_mm(disc)
  kept = area_mm(tossed(disc, toss)) - area_mm(disc)
  expect 0.5 * gained < kept < 0.9 * gained
}

test "spin thins the side that's gripped" {
  dough = tossed(disc, Toss { lift: 0, spin: 100, grip: Grip { reach: 80, bearing: 270 } })
  expect thickness_from(dough, -180.0, 0.0) < thickness_from(dough, 180.0, 0.0) * 9 / 10
}

test "lift draws the sheet out along the line of an off-center grip" {
  wide = tossed(disc, Toss { lift: 100, spin: 0, grip: Grip { reach: 100, bearing: 90 } })
  expect extent(wide, 1.0, 0.0) > 1.2 * extent(wide, 0.0, 1.0)
  deep = tossed(disc, Toss { lift: 100, spin: 0, grip: Grip { reach: 100, bearing: 180 } })
  expect extent(deep, 0.0, 1.0) > 1.2 * extent(deep, 1.0, 0.0)
}

test "dough that's already thin stretches more" {
  patches = disc.patches.map(patch => {
    is_left = patch.shape(disc.points).middle().x < 0.0
    sheet.Patch { ..patch, volume: if is_left { patch.volume / 2 } else { patch.volume } }
  })

  dough = tossed(Sheet(disc.points, patches), Toss { lift: 50, spin: 100, grip: centered })
  expect thickness_from(dough, -150.0, 0.0) < thickness_from(dough, 150.0, 0.0) * 47 / 100
}
