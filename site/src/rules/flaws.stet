// Finds what keeps a sheet from the third star: its holes, and the table that it doesn't reach.
import vectors { vec2 }
import ./cover { find_gap, is_bare }
import ./geometry { Box, Point }
import ./sheet { Patch, Sheet }

pub table Quarter | label: Str   | is_right: Bool | is_near: Bool {
  far_left        | "far left"   | false          | false
  far_right       | "far right"  | true           | false
  near_left       | "near left"  | false          | true
  near_right      | "near right" | true           | true
}

// A hole is given by the patch in its middle.
pub data Flaws { holes: List<Patch> = [], bare: List<BareSpot> = [] }

pub data BareSpot { quarter: Quarter, at: Point }

pub fn Flaws.is_empty(self) -> Bool { @holes.is_empty() and @bare.is_empty() }

pub fn flaws_of(dough: Sheet, table_top: Box) -> Flaws {
  // Every flaw is real.
  claim every patch in result.holes { patch.is_torn and dough.patches.has(patch) }
  claim every spot in result.bare {
    spot.quarter.part_of(table_top).contains(spot.at) and is_outside_rim(spot.at, dough)
  }

  // None is missed, and no quarter is given twice.
  claim result.holes.is_empty() == every patch in dough.patches { not patch.is_torn }
  claim every quarter: Quarter {
    result.bare.count(spot => spot.quarter == quarter)
      == if reaches_past_rim(quarter.part_of(table_top), dough) { 1 } else { 0 }
  }

  Flaws {
    holes: holes_in(dough).map(hole => middle_of(hole, dough)),
    bare: Quarter.all.filter_map(quarter => bare_spot_in(quarter, dough, table_top)),
  }
}

// Cloth that's seen through a hole is under a torn patch, so it's inside the rim.
spec fn is_outside_rim(point: Point, dough: Sheet) -> Bool {
  every patch in dough.patches { not patch.shape(dough.points).holds(point) }
}

spec fn reaches_past_rim(box: Box, dough: Sheet) -> Bool {
  any point: Point { box.contains(point) and is_outside_rim(point, dough) }
}

fn Quarter.part_of(self, table_top: Box) -> Box {
  (x, y) = ((table_top.left + table_top.right) / 2, (table_top.top + table_top.bottom) / 2)
  half = if @is_right { Box { ..table_top, left: x } } else { Box { ..table_top, right: x } }
  if @is_near { Box { ..half, top: y } } else { Box { ..half, bottom: y } }
}

// The table's corner is preferred, since it leaves no doubt about which quarter is meant.
fn bare_spot_in(quarter: Quarter, dough: Sheet, table_top: Box) -> BareSpot? {
  claim (result is not none) == reaches_past_rim(quarter.part_of(table_top), dough)
  claim if result is some(spot) {
    spot.quarter == quarter
      and quarter.part_of(table_top).contains(spot.at)
      and is_outside_rim(spot.at, dough)
  }

  (box, shapes) =
    (quarter.part_of(table_top), dough.patches.map(patch => patch.shape(dough.points)))
  gap = try find_gap(box, shapes)
  corner = Point {
    x: if quarter.is_right { box.right } else { box.left },
    y: if quarter.is_near { box.bottom } else { box.top },
  }

  BareSpot { quarter, at: if is_bare(corner, shapes) { corner } else { gap } }
}

// Torn patches that share an edge or a corner are one hole.
fn holes_in(dough: Sheet) -> List<List<Patch>> {
  claim are_torn(result, dough)
  claim result.is_empty() == every patch in dough.patches { not patch.is_torn }

  var holes = List<List<Patch>>()
  for done, patch in dough.patches {
    invariant are_torn(holes, dough)
    invariant holes.is_empty() == every earlier in dough.patches[..done] { not earlier.is_torn }

    if not patch.is_torn { continue }
    joined = holes.filter(hole => adjoins(patch, hole)).flat_map(hole => hole)
    holes.retain(hole => not adjoins(patch, hole))
    holes.push(joined + [patch])
  }

  holes
}

spec fn are_torn(holes: [List<Patch>], dough: Sheet) -> Bool {
  every hole in holes {
    every patch in hole { patch.is_torn and dough.patches.has(patch) }
  }
}

fn adjoins(patch: Patch, hole: [Patch]) -> Bool {
  corners = [patch.a, patch.b, patch.c]
  hole.any(other => corners.has(other.a) or corners.has(other.b) or corners.has(other.c))
}

// The very middle of a bent hole may be whole dough, so this is the torn patch that's nearest to
// it.
fn middle_of(hole: [Patch], dough: Sheet) -> Patch {
  claim hole.has(result)

  var middle = vec2(0.0, 0.0)
  for patch in hole {
    middle += patch.shape(dough.points).middle() * (1.0 / F64(hole.size))
  }

  hole.min_by(patch => (patch.shape(dough.points).middle() - middle).length())
    else panic("a hole has at least one patch")
}
