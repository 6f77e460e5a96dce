// A sheet of dough is a mesh of triangular patches. No thickness is stored: a patch has a fixed
// volume, so it gets thinner just as fast as it gets larger.
import ./cover { is_under }
import ./geometry { Box, Point, Triangle }

// These are the posted limits, in microns.
pub const tear_limit = 100
pub const reading_limit = 300

// This is in microns, rounded down. It writes out the posted 0.10 mm, which no whole dough is
// under.
pub type WholeThickness = Int where it >= 100

// The corners are positions in the sheet's points, and the volume is in cubic microns. A torn patch
// keeps its dough, rolled up at the lip of the hole.
pub data Patch { a: Size, b: Size, c: Size, volume: Size, is_torn: Bool = false }

pub fn Patch.shape(self, points: [Point]) -> Triangle {
  claim points.get(@a) == result.a and points.get(@b) == result.b and points.get(@c) == result.c

  Triangle { a: points[@a], b: points[@b], c: points[@c] }
}

pub fn Patch.is_too_thin(self, points: [Point]) -> Bool {
  // This writes out the posted 0.10 mm, so that a slip in the constant can't move it.
  claim result == (2 * @volume < 100 * @shape(points).double_area())

  2 * Int(@volume) < tear_limit * @shape(points).double_area()
}

pub fn Patch.is_too_thick(self, points: [Point]) -> Bool {
  claim result == (2 * @volume >= 300 * @shape(points).double_area())

  2 * Int(@volume) >= reading_limit * @shape(points).double_area()
}

// Returns whole microns, rounded down.
pub fn Patch.thickness(self, points: [Point]) -> Int {
  spec double_area = @shape(points).double_area()

  // Thickness times area is the patch's dough, and the limits go by that same thickness.
  claim if double_area > 0 {
    result * double_area <= 2 * @volume < (result + 1) * double_area
  }

  claim if double_area > 0 { @is_too_thin(points) == (result < tear_limit) }
  claim if double_area > 0 { @is_too_thick(points) == (result >= reading_limit) }

  2 * Int(@volume) / max(@shape(points).double_area(), 1)
}

pub type Sheet { pub readonly points: List<Point>, pub readonly patches: List<Patch> }
  // No dough is under the limit and still in one piece.
  claim every patch in @patches { patch.is_torn or not patch.is_too_thin(@points) }

pub fn Sheet.new(take points: List<Point>, patches: [Patch]) -> Sheet {
  Sheet { patches: patches.map(patch => patch.stretched(points)), points }
}

fn Patch.stretched(self, points: [Point]) -> Patch {
  Patch { ..self, is_torn: @is_torn or @is_too_thin(points) }
}

pub fn Sheet.volume(self) -> Int { @patches.sum(patch => Int(patch.volume)) }

pub fn Sheet.torn_volume(self) -> Int {
  claim result == @volume() - @unbroken().sum(patch => Int(patch.volume))

  @patches.sum(patch => if patch.is_torn { Int(patch.volume) } else { 0 })
}

pub fn Sheet.torn_count(self) -> Int { @patches.count(patch => patch.is_torn) }

// Returns the least thickness of any whole patch, or `so_far` if that's less.
pub fn Sheet.thinnest(self, so_far: WholeThickness? = none) -> WholeThickness? {
  claim (result is none) == (so_far is none and every patch in @patches { patch.is_torn })
  claim if result is some(thinnest) {
    (if so_far is some(earlier) { thinnest <= earlier })
      and (every patch in @patches { patch.is_torn or thinnest <= patch.thickness(@points) })
      and (so_far == thinnest
        or any patch in @patches { not patch.is_torn and thinnest == patch.thickness(@points) })
  }

  var least = so_far
  for patch in @patches {
    if patch.is_torn { continue }
    thickness = patch.thickness(@points)
    least = min(thickness, least else thickness)
  }

  least
}

pub fn Sheet.unbroken(self) -> List<Patch> { @patches.filter(patch => not patch.is_torn) }

// Returns where the unbroken patches lie.
pub fn Sheet.whole_shapes(self) -> List<Triangle> {
  claim every point: Point { is_under(point, result) == @lies_over(point) }

  @unbroken().map(patch => patch.shape(@points))
}

pub spec fn Sheet.lies_over(self, point: Point) -> Bool {
  any patch in @patches { not patch.is_torn and patch.shape(@points).holds(point) }
}

// Every point of the box is under unbroken dough.
pub spec fn Sheet.covers(self, box: Box) -> Bool {
  every point: Point {
    if box.contains(point) { @lies_over(point) }
  }
}

// Moves every point. This is the only way in which a sheet changes.
pub fn Sheet.stretch(edit self, take points: List<Point>) {
  require points.size == @points.size
  claim @points == old points
  claim @volume() == old @volume()
  claim is_one_stretch(old self, self)

  self = Sheet(points, @patches)
}

// Each patch keeps its corners and its dough. It's torn just if it was before, or is now too thin.
pub spec fn is_one_stretch(before: Sheet, after: Sheet) -> Bool {
  after.patches.size == before.patches.size and every i, patch in before.patches {
    after.patches[i] == Patch { ..patch, is_torn: patch.is_torn or patch.is_too_thin(after.points) }
  }
}
