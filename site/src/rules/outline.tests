import ./rolling { Ball, roll_out }

fn loop_sizes(is_kept: fn(Patch) -> Bool) -> List<Int> {
  dough = roll_out(Ball { grams: 300 })
  trace_loops(dough.patches.filter(is_kept), dough.points.size).map(path => Int(path.size)).sorted()
}

test "a whole sheet has one outline, of 14 times 6 points" { expect loop_sizes(_ => true) == [84] }

test "a hole has an outline of its own" { expect loop_sizes(patch => patch.a != 0) == [6, 84] }

test "two patches that meet at a corner keep all six of their edges" {
  expect loop_sizes(patch => patch.a == 0 and (patch.b == 1 or patch.b == 4)).sum() == 6
}

test "no dough has no outline" { expect loop_sizes(_ => false).is_empty() }
