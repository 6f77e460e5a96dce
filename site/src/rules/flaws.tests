import ./plays { Bite, bitten, final_score, opening_then, played, toss_of }

test "slivers at three corners are bare, and one is under a tenth of a square centimeter" {
  result = final_score(played(:apple, opening_then(toss_of(50, 23, 5, 45))))
  expect (result.points(), result.stars()) == (369, 2) and result.flaws.holes.is_empty()
  expect result.flaws.bare == [
    BareSpot { quarter: :far_right, at: Point { x: 600_000, y: -380_000 } },
    BareSpot { quarter: :near_left, at: Point { x: -600_000, y: 380_000 } },
    BareSpot { quarter: :near_right, at: Point { x: 600_000, y: 380_000 } },
  ]
}

test "four torn patches in the far overhang are one hole" {
  game = played(:apple, opening_then(toss_of(50, 55, 100, 45)))
  result = final_score(game)
  expect (result.points(), result.stars(), game.dough.torn_count()) == (370, 2, 4)
  expect result.flaws.bare.is_empty() and result.flaws.holes.size == 1
  middle = result.flaws.holes[0].shape(game.dough.points).middle()
  expect middle.x > 0.0 and middle.y < -380.0
}

test "no flaw is given with three stars, or with one" {
  (last, stars) = each((toss_of(50, 30, 5, 45), 3), (toss_of(50, 55, 100, 90), 1))
  result = final_score(played(:apple, opening_then(last)))
  expect result.stars() == stars and result.flaws.is_empty()
}

// A fresh sheet reaches 270 mm from the middle, so it covers this.
const small_table = Box { left: -150_000, top: -100_000, right: 150_000, bottom: 100_000 }

fn torn_at(is_torn: fn(Patch) -> Bool) -> Sheet {
  whole = bitten([])
  Sheet(whole.points, whole.patches.map(patch => Patch { ..patch, is_torn: is_torn(patch) }))
}

test "two patches that meet only at a corner are one hole, and its cloth isn't bare" {
  dough = torn_at(patch => patch.a == 0 and (patch.b == 1 or patch.b == 4))
  found = flaws_of(dough, small_table)
  expect dough.torn_count() == 2 and found.holes.size == 1 and found.bare.is_empty()
}

test "a notch in the rim makes its own quarter bare, though the corner is covered" {
  whole = bitten([])
  (point, quarter) = each(((-1, -1), "far left"), ((1, -1), "far right"), ((-1, 1), "near left"))
  notch = Point { x: point.0 * 40_000, y: point.1 * 99_000 }
  dough = Sheet(
    whole.points,
    whole.patches.filter(patch => not patch.shape(whole.points).contains(notch)),
  )
  expect flaws_of(dough, small_table).bare.map(spot => spot.quarter.label) == [quarter]
}

// Gives each point the least number that it's joined to by torn patches, by passing numbers along
// until none changes. So the points of one hole end up with the same number.
fn hole_numbers(dough: Sheet) -> List<Int> {
  var numbers = List.filled_by(dough.points.size, i => Int(i))
  loop {
    before = copy numbers
    for patch in dough.patches.filter(patch => patch.is_torn) {
      least = min(numbers[patch.a], min(numbers[patch.b], numbers[patch.c]))
      for corner in [patch.a, patch.b, patch.c] { numbers[corner] = least }
    }

    if numbers == before { return numbers }
  }
}

test "however a sheet is torn, each hole is given once" (bites: [Bite; 3], nicks: [u16; 60]) {
  torn = bitten(bites).patches
  nicked = nicks.map(nick => torn[Int(nick) * 97 % torn.size])
  dough = torn_at(patch => torn.has(Patch { ..patch, is_torn: true }) or nicked.has(patch))
  numbers = hole_numbers(dough)
  expected = Set.of(dough.patches.filter(patch => patch.is_torn).map(patch => numbers[patch.a]))
  found = flaws_of(dough, small_table).holes.map(patch => numbers[patch.a])
  expect found.size == expected.size and Set.of(found) == expected
}
