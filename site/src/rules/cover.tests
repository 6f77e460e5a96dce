import ./plays { disc }

// Returns two triangles that fill the box.
fn tiles(box: Box) -> List<Triangle> {
  (a, c) = (Point { x: box.left, y: box.top }, Point { x: box.right, y: box.bottom })
  [
    Triangle { a, b: Point { x: box.right, y: box.top }, c },
    Triangle { a, b: c, c: Point { x: box.left, y: box.bottom } },
  ]
}

const meter = Box { left: 0, top: 0, right: 1_000_000, bottom: 1_000_000 }

test "one bare micron is found in a square meter" {
  (x, y) = (each(1, 333_333, 999_999), each(1, 765_432, 999_999))
  around = [
    Box { ..meter, right: x - 1 },
    Box { ..meter, left: x + 1 },
    Box { ..meter, bottom: y - 1 },
    Box { ..meter, top: y + 1 },
  ]

  expect find_gap(meter, around.flat_map(tiles)) == Point { x, y }
}

// No claim says that the search is quick. If it followed each seam micron by micron, this would
// run out of time.
test "a whole sheet has no gap, however many seams there are" {
  middle = Box { left: -190_000, top: -190_000, right: 190_000, bottom: 190_000 }
  expect find_gap(middle, disc.patches.map(patch => patch.shape(disc.points))) is none
}
