// Finds the part of a word's box that lost it.
import ./cover { find_gap, halves, is_covered, is_under, percent_sampled }
import ./geometry { Box, Point, Triangle, microns_per_mm }
import ./reading { Verdict, is_opaque, verdict_on }
import ./recipe { Word }
import ./sheet { Patch, Sheet }

// The part of a box that these shapes lie on or, if it's bare, the part that they don't.
pub data Part { shapes: List<Triangle>, is_bare: Bool }

// The spot is the largest piece of the box that was found in that part. The percent is the part's
// rough share of the box.
pub data Loss { part: Part, spot: Box, percent: Int }

const least_visible = 16 * microns_per_mm

// A band that slants across a short word can be plain to see, and still fill no large piece.
pub fn Loss.is_too_small_to_see(self) -> Bool { @spot.length() < least_visible and @percent < 20 }

pub fn loss_of(word: Word, verdict: Verdict, dough: Sheet) -> Loss? {
  proved require verdict == verdict_on(word, dough)
  claim (result is none) == (verdict == :legible)

  // The part is just the points of the box that are as the word's tag says.
  claim if result is some(loss) {
    every point: Point {
      if word.box.contains(point) { loss.part.holds(point) == is_at_fault(point, verdict, dough) }
    }
  }

  // A ring goes round some of that part. Unless the spot is a mere speck, it's all in the part.
  claim if result is some(loss) {
    is_within(loss.spot, word.box)
      and loss.part.reaches(loss.spot)
      and (loss.spot.length() <= 1000 or loss.part.fills(loss.spot))
  }

  if verdict == :legible { return none }
  part = part_at_fault(word, verdict, dough)
  under = percent_sampled(word.box, part.shapes)
  Loss {
    spot: part.largest_piece(word.box),
    percent: if part.is_bare { 100 - under } else { under },
    part,
  }
}

fn part_at_fault(word: Word, verdict: Verdict, dough: Sheet) -> Part {
  proved require verdict == verdict_on(word, dough) and verdict != :legible
  claim every point: Point {
    if word.box.contains(point) { result.holds(point) == is_at_fault(point, verdict, dough) }
  }

  claim result.reaches(word.box)

  Part { shapes: shapes_on(word.box, verdict, dough), is_bare: verdict == :bare }
}

fn shapes_on(box: Box, verdict: Verdict, dough: Sheet) -> List<Triangle> {
  claim every point: Point {
    if box.contains(point) {
      is_under(point, result) == any patch in dough.patches {
        bounds_part(patch, verdict, dough) and patch.shape(dough.points).holds(point)
      }
    }
  }

  claim result.any(shape => shape.touches(box)) == any patch in dough.patches {
    bounds_part(patch, verdict, dough) and patch.shape(dough.points).touches(box)
  }

  var shapes = List<Triangle>()
  for done, patch in dough.patches {
    invariant every shape in shapes {
      any earlier in dough.patches[..done] {
        bounds_part(earlier, verdict, dough) and shape == earlier.shape(dough.points)
      }
    }

    invariant every earlier in dough.patches[..done] {
      shape = earlier.shape(dough.points)
      if bounds_part(earlier, verdict, dough) and shape.touches(box) { shapes.has(shape) }
    }

    shape = patch.shape(dough.points)
    if bounds_part(patch, verdict, dough) and shape.touches(box) { shapes.push(shape) }
  }

  shapes
}

fn bounds_part(patch: Patch, verdict: Verdict, dough: Sheet) -> Bool {
  match verdict {
    :torn => patch.is_torn
    :thick => is_opaque(patch, dough)
    :bare | :legible => true
  }
}

spec fn is_at_fault(point: Point, verdict: Verdict, dough: Sheet) -> Bool {
  match verdict {
    :legible => false
    :bare => every patch in dough.patches { not patch.shape(dough.points).holds(point) }
    :torn => any patch in dough.patches { patch.is_torn and patch.shape(dough.points).holds(point) }
    :thick => any patch in dough.patches {
      shape = patch.shape(dough.points)
      shape.holds(point)
        and (2 * patch.volume >= 300 * shape.double_area() or shape.is_turned_over())
    }
  }
}

spec fn is_within(inner: Box, outer: Box) -> Bool {
  outer.left <= inner.left <= inner.right <= outer.right
    and outer.top <= inner.top <= inner.bottom <= outer.bottom
}

spec fn Part.holds(self, point: Point) -> Bool { is_under(point, @shapes) != @is_bare }

spec fn Part.reaches(self, box: Box) -> Bool {
  if @is_bare {
    not is_covered(box, @shapes)
  } else {
    any shape in @shapes { shape.touches(box) }
  }
}

fn Part.touches(self, box: Box) -> Bool {
  claim result == @reaches(box)

  if @is_bare {
    find_gap(box, @shapes) is not none
  } else {
    @shapes.any(shape => shape.touches(box))
  }
}

fn Part.fills(self, box: Box) -> Bool {
  claim every point: Point {
    if result and box.contains(point) { @holds(point) }
  }

  if @is_bare {
    not @shapes.any(shape => shape.touches(box))
  } else {
    find_gap(box, @shapes) is none
  }
}

// Halves the box again and again, until the part fills a piece or the pieces are specks. It prefers
// a piece near the top, since the word's tag is at the bottom.
fn Part.largest_piece(self, box: Box) -> Box {
  require box.left <= box.right, box.top <= box.bottom
  proved require @reaches(box)
  claim is_within(result, box) and @reaches(result)
  claim result.length() <= microns_per_mm or @fills(result)

  var pieces: List<Box> = [box]
  loop {
    invariant every piece in pieces { is_within(piece, box) and @reaches(piece) }

    if pieces.filter(piece => @fills(piece)).min_by(piece => piece.top) is some(found) {
      return found
    }

    middle = pieces[pieces.size / 2]
    if middle.length() <= microns_per_mm { return middle }
    pieces = pieces.flat_map(piece => @halves_touched(piece))
  }
}

fn Part.halves_touched(self, box: Box) -> List<Box> {
  proved require box.left <= box.right, box.top <= box.bottom
  claim every half in result { is_within(half, box) and @reaches(half) }

  (first, second) = halves(box)
  [first, second].filter(half => half.top <= half.bottom and @touches(half))
}
