// Finds any gap that some triangles leave in a box, down to a single micron.
import ./geometry { Box, Point, Side, Triangle }

pub spec fn is_under(point: Point, shapes: [Triangle]) -> Bool {
  any shape in shapes { shape.contains(point) }
}

pub spec fn is_covered(box: Box, shapes: [Triangle]) -> Bool {
  every point: Point {
    if box.contains(point) { is_under(point, shapes) }
  }
}

// Halves the box until each piece is plainly covered, or has a bare corner. In a mesh, the pieces
// only get small round the points where patches meet.
pub fn find_gap(box: Box, shapes: [Triangle]) -> Point? {
  claim if result is some(gap) { box.contains(gap) and not is_under(gap, shapes) }
  claim (result is none) == is_covered(box, shapes)

  corner = Point { x: box.left, y: box.top }
  if not box.contains(corner) { return none }
  near = shapes.filter(shape => shape.touches(box))
  if not near.any(shape => shape.contains(corner)) { return corner }
  if box.left == box.right and box.top == box.bottom { return none }
  if is_plainly_covered(box, near) { return none }
  (first, second) = halves(box)
  if find_gap(first, near) is some(gap) { return gap }
  find_gap(second, near)
}

// Looks for one triangle that holds the whole box, or two that hold it on either side of a seam.
fn is_plainly_covered(box: Box, shapes: [Triangle]) -> Bool {
  claim if result { is_covered(box, shapes) }

  var seams = List<Side>()
  for shape in shapes {
    invariant every seam in seams {
      every point: Point {
        if box.contains(point) and seam.has_on_right(point) { is_under(point, shapes) }
      }
    }

    if shape.double_area() == 0 { continue }
    sides = shape.sides_across(box)
    if sides.is_empty() { return true }
    [seam] = sides else continue
    if seams.has(seam.reversed()) { return true }
    seams.push(seam)
  }

  false
}

fn halves(box: Box) -> (Box, Box) {
  if box.right - box.left > box.bottom - box.top {
    middle = box.left + (box.right - box.left) / 2
    (Box { ..box, right: middle }, Box { ..box, left: middle + 1 })
  } else {
    middle = box.top + (box.bottom - box.top) / 2
    (Box { ..box, bottom: middle }, Box { ..box, top: middle + 1 })
  }
}
