import ./geometry { Vector }
import ./plays { Bite, bitten, disc }

fn loop_sizes(is_kept: fn(Patch) -> Bool) -> List<Int> {
  trace_loops(disc.patches.filter(is_kept), disc.points.size).map(path => Int(path.size)).sorted()
}

test "a whole sheet has one outline, of 14 times 6 points" { expect loop_sizes(_ => true) == [84] }

test "a hole has an outline of its own" { expect loop_sizes(patch => patch.a != 0) == [6, 84] }

test "two patches that meet at a corner keep all six of their edges" {
  expect loop_sizes(patch => patch.a == 0 and (patch.b == 1 or patch.b == 4)).sum() == 6
}

test "no dough has no outline" { expect loop_sizes(_ => false).is_empty() }

// A line from a place that's inside crosses the outline an odd number of times on its way out.
fn is_inside(place: Vector, loops: [Loop], dough: Sheet) -> Bool {
  var crossings = 0
  for path in loops {
    for i, corner in path {
      from = dough.points[corner].in_mm() - place
      to = dough.points[path[(i + 1) % path.size]].in_mm() - place
      if (from.y > 0.0) == (to.y > 0.0) { continue }
      if from.mix(to, from.y / (from.y - to.y)).x > 0.0 { crossings += 1 }
    }
  }

  crossings % 2 == 1
}

test "however a sheet is torn, its outline holds all the dough and no hole" (bites: [Bite; 6]) {
  dough = bitten(bites)
  loops = outline_of(dough)
  for patch in dough.patches {
    expect is_inside(patch.shape(dough.points).middle(), loops, dough) == not patch.is_torn
  }
}
