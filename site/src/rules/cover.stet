// Measures how much of a box some triangles cover, and finds any gap, down to a single micron.
import ./geometry { Box, Point, Side, Triangle, microns_per_mm }

pub spec fn is_under(point: Point, shapes: [Triangle]) -> Bool {
  any shape in shapes { shape.holds(point) }
}

pub spec fn is_covered(box: Box, shapes: [Triangle]) -> Bool {
  every point: Point {
    if box.contains(point) { is_under(point, shapes) }
  }
}

pub fn is_bare(point: Point, shapes: [Triangle]) -> Bool {
  claim result == not is_under(point, shapes)

  not shapes.any(shape => shape.contains(point))
}

// Cuts the box up until each piece is plainly covered, or has a bare corner.
pub fn find_gap(box: Box, shapes: [Triangle]) -> Point? {
  claim if result is some(gap) { box.contains(gap) and not is_under(gap, shapes) }
  claim (result is none) == is_covered(box, shapes)

  corner = Point { x: box.left, y: box.top }
  if not box.contains(corner) { return none }
  near = shapes.filter(shape => shape.touches(box))
  if is_bare(corner, near) { return corner }
  if box.left == box.right and box.top == box.bottom { return none }

  // Halving a crowded box keeps the two pieces about the same size.
  is_crowded = near.size > 24
  pieces = if is_crowded { halves(box) } else { cut_at_corner(box, near) }
  if pieces is none and is_plainly_covered(box, near) { return none }
  (first, second) = pieces else halves(box)
  if find_gap(first, near) is some(gap) { return gap }
  find_gap(second, near)
}

// Works across the box from seam to seam. That seldom succeeds if triangles meet at a point in it.
fn is_plainly_covered(box: Box, shapes: [Triangle]) -> Bool {
  claim if result { is_covered(box, shapes) }

  var seams = List<Side>()
  loop {
    invariant every seam in seams { is_covered_right_of(seam, box, shapes) }

    known = seams.size
    for shape in shapes {
      if shape.double_area() == 0 { continue }
      open = shape.sides_across(box).filter(side => not seams.has(side.reversed()))
      if open.is_empty() { return true }
      if open is [seam] and not seams.has(seam) { seams.push(seam) }
    }

    if seams.size == known { return false }
  }
}

spec fn is_covered_right_of(seam: Side, box: Box, shapes: [Triangle]) -> Bool {
  every point: Point {
    if box.contains(point) and seam.has_on_right(point) { is_under(point, shapes) }
  }
}

// Cuts through a triangle's corner, which takes far fewer cuts than closing in on it by halves.
fn cut_at_corner(box: Box, shapes: [Triangle]) -> (Box, Box)? {
  claim if result is some((first, second)) { is_made_of(box, first, second) }

  for shape in shapes {
    for at in [shape.a, shape.b, shape.c] {
      if not box.contains(at) { continue }
      if box.left < at.x < box.right {
        return (Box { ..box, right: at.x }, Box { ..box, left: at.x })
      }

      if box.top < at.y < box.bottom {
        return (Box { ..box, bottom: at.y }, Box { ..box, top: at.y })
      }
    }
  }

  none
}

pub fn halves(box: Box) -> (Box, Box) {
  proved require box.left <= box.right, box.top <= box.bottom
  claim is_made_of(box, result.0, result.1)

  if box.right - box.left > box.bottom - box.top {
    middle = box.left + (box.right - box.left) / 2
    (Box { ..box, right: middle }, Box { ..box, left: middle + 1 })
  } else {
    middle = box.top + (box.bottom - box.top) / 2
    (Box { ..box, bottom: middle }, Box { ..box, top: middle + 1 })
  }
}

spec fn is_made_of(box: Box, first: Box, second: Box) -> Bool {
  every point: Point {
    box.contains(point) == (first.contains(point) or second.contains(point))
  }
}

const sample_gap = 10 * microns_per_mm

// Tries the middle of each square centimeter, and rounds down.
pub fn percent_sampled(box: Box, shapes: [Triangle]) -> Int {
  spec xs = sample_lines(box.left, box.right)
  spec ys = sample_lines(box.top, box.bottom)
  claim xs.size * ys.size > 0
    and result == 100 * ys.sum(y => hits(xs, y, shapes)) / (xs.size * ys.size)
  claim 0 <= result <= 100
  claim if is_covered(box, shapes) { result == 100 }

  (columns, rows) = (sample_lines(box.left, box.right), sample_lines(box.top, box.bottom))
  var covered = 0
  for done, y in rows {
    invariant covered == rows[..done].sum(row => hits(columns, row, shapes))
    invariant 0 <= covered <= columns.size * done
    invariant if is_covered(box, shapes) { covered == columns.size * done }

    covered += covered_in_row(Box { ..box, top: y, bottom: y }, columns, shapes)
  }

  100 * covered / (columns.size * rows.size)
}

spec fn hits(xs: [Int], y: Int, shapes: [Triangle]) -> Int {
  xs.count(x => is_under(Point { x, y }, shapes))
}

fn covered_in_row(row: Box, columns: [Int], shapes: [Triangle]) -> Int {
  proved require row.top == row.bottom, every x in columns { row.left <= x <= row.right }
  claim result == hits(columns, row.top, shapes)
  claim if is_covered(row, shapes) { result == columns.size }

  near = shapes.filter(shape => shape.touches(row))
  var covered = 0
  for done, x in columns {
    invariant covered == hits(columns[..done], row.top, shapes)

    prove row.contains(Point { x, y: row.top })
    prove is_under(Point { x, y: row.top }, near) == is_under(Point { x, y: row.top }, shapes)
    if not is_bare(Point { x, y: row.top }, near) { covered += 1 }
  }

  covered
}

// Returns the middle of each whole centimeter.
fn sample_lines(from: Int, to: Int) -> List<Int> {
  claim result.size == (to - from) / 10_000
  claim every i, line in result { line == from + 10_000 * i + 5_000 and from <= line <= to }

  List.filled_by((to - from) / sample_gap, i => from + i * sample_gap + sample_gap / 2)
}
