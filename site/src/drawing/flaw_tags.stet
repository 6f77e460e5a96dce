// The tags that point out what cost the third star, and where there's room for them in the picture.
import browser
import math { tau }
import vectors { vec2 }
import ../rules/flaws { Flaws }
import ../rules/game { Game }
import ../rules/geometry { Point, Vector, heading }
import ./camera { picture_height, picture_width }
import ./cause { Cause }
import ./colors { paper }
import ./painter { Painter }
import ./pose { Pose }
import ./tag { Tag }

// These are in the picture's units. On a phone that's 320 pixels wide, the letters have 11 pixels.
const text_size = 38.0
const tag_size = vec2(116.0, 52.0)
const picture_size = vec2(picture_width, picture_height)
const margin = vec2(8.0, 8.0)

// The tag is drawn at `middle`, and points at `spot`.
data FlawTag { cause: Cause, spot: Vector, middle: Vector }

pub fn draw_flaw_tags(painter: Painter, found: Flaws, game: Game, pose: Pose) {
  tags = tags_for(found, game, pose)

  // The pointers go first, so that none crosses a tag's letters.
  for flaw in tags { flaw.draw_pointer(painter) }
  for flaw in tags { flaw.tag().draw(painter) }
}

fn FlawTag.tag(self) -> Tag {
  Tag {
    text: @cause.name,
    color: @cause.color,
    corner: @middle - tag_size * 0.5,
    size: tag_size,
    text_size,
    text_middle: @middle,
    text_room: tag_size.x - 20.0,
  }
}

// One pale border goes round both the pointer and its tag.
fn FlawTag.draw_pointer(self, painter: Painter) {
  pen = painter.pen
  along = (@spot - @middle).normalize_or_zero()
  across = vec2(-along.y, along.x) * 18.0

  // The tip stops just short, so as not to hide a speck.
  pen.begin_path()
  for at in [@middle - across, @spot - along * 4.0, @middle + across] { pen.line_to(at.x, at.y) }
  pen.close_path()
  @tag().trace(painter)

  pen.stroke_style = paper
  pen.line_width = 5
  pen.stroke()
  pen.fill_style = @cause.color
  pen.fill()
}

fn tags_for(found: Flaws, game: Game, pose: Pose) -> List<FlawTag> {
  holes =
    found.holes.map(patch => (Cause.hole, pose.spot_of(patch.shape(game.dough.points).middle())))
  bare = found.bare.map(spot => (Cause.bare, pose.spot_of(spot.at.in_mm())))
  words = game.recipe.words().map(word => {
    middle = pose.spot_of(word.box.middle())
    corner = pose.spot_of(Point { x: word.box.right, y: word.box.bottom }.in_mm())
    Area { middle, reach: corner - middle }
  })

  lay_out(holes + bare, words)
}

// A rectangle, which reaches this far each way from its middle.
data Area { middle: Vector, reach: Vector }

fn Area.is_under_tag(self, tag_middle: Vector) -> Bool {
  gap = (tag_middle - @middle).abs() - @reach - tag_size * 0.5
  gap.x < 0.0 and gap.y < 0.0
}

// Each tag keeps clear of the flaws and of the tags before it, so long as there's room.
fn lay_out(targets: [(Cause, Vector)], words: [Area]) -> List<FlawTag> {
  var taken = targets.map(((_, spot)) => Area { middle: spot, reach: vec2(24.0, 24.0) })
  var tags = List<FlawTag>()
  for (cause, spot) in targets {
    middle = places_near(spot).min_by(
      place => (taken.count(area => area.is_under_tag(place)), awkwardness(place, spot, words))
    ) else panic("there are always places to try")

    taken.push(Area { middle, reach: tag_size * 0.5 + margin })
    tags.push(FlawTag { cause, spot, middle })
  }

  tags
}

// A tag is best close to its flaw, off the words, and on the side that's away from the dough.
fn awkwardness(place: Vector, spot: Vector, words: [Area]) -> F64 {
  hidden = words.count(word => word.is_under_tag(place))
  (place - spot).length() + 80.0 * F64(hidden) - 0.2 * (place - picture_size * 0.5).length()
}

// A tag at any of these is wholly inside the picture.
fn places_near(spot: Vector) -> List<Vector> {
  least = tag_size * 0.5 + margin
  most = picture_size - least
  var places = List<Vector>()
  for ring in 0..12 {
    distance = 70.0 * (1.25).powi(ring)
    for step in 0..16 {
      places.push((spot + heading(tau * F64(step) / 16.0) * distance).max(least).min(most))
    }
  }

  places
}
