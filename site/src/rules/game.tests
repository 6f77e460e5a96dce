import ./geometry { Box, Point }
import ./plays { perfect_tosses, played, toss_of }

const gentle = toss_of(20, 20, 0, 90)
const wild = toss_of(100, 100, 100, 90)

test "the fifth toss is scored, and there's no sixth" {
  expect played(:apple, List.filled(4, gentle)).phase is :aiming
  var game = played(:apple, List.filled(5, gentle))
  expect not game.toss(wild)
  expect game.phase is :scored(_) and game.tosses_made == 5
}

test "dough that's in the air can't be tossed" {
  var game = Game(:apple)
  expect game.toss(gentle)
  expect not game.toss(wild)
  expect game.tosses_made == 1
}

test "every recipe can earn three stars" {
  recipe = each(Recipe.apple, Recipe.cheese, Recipe.cherry)
  expect played(recipe, perfect_tosses(recipe)).phase is :scored(score) and score.stars() == 3
}

test "a bare sliver at a corner of the table costs the third star" {
  game = played(:apple, perfect_tosses(:apple)[..4] + [toss_of(50, 23, 5, 45)])
  :scored(result) = game.phase else panic("the game isn't over")
  expect (result.words_read(), result.percent_covered, result.stars()) == (27, 99, 2)
}

test "repeating a centered toss doesn't earn three stars" {
  toss = toss_of(50, each(50, 55, 60, 65, 70), 0, 90)
  expect played(:apple, List.filled(5, toss)).phase is :scored(score) and score.stars() < 3
}

// This goes by Heron's formula, so that it shares no arithmetic with the rules.
fn measured_thickness(patch: sheet.Patch, dough: Sheet) -> F64 {
  corners = [patch.a, patch.b, patch.c].map(corner => dough.points[corner].in_mm() * 1000.0)
  sides = [0, 1, 2].map(i => (corners[i] - corners[(i + 1) % 3]).length())
  half = (sides[0] + sides[1] + sides[2]) / 2.0
  F64(patch.volume) / (half * (half - sides[0]) * (half - sides[1]) * (half - sides[2])).sqrt()
}

test "the torn patches are just those that have ever been under 0.10 mm" {
  var game = Game(:cherry)
  var was_thin = List.filled(game.dough.patches.size, false)
  for toss in [wild, wild, gentle, gentle, gentle] {
    _ = game.toss(toss)
    while game.phase is :flying(_) {
      game.step()
      for i, patch in game.dough.patches {
        if measured_thickness(patch, game.dough) < 100.0 { was_thin[i] = true }
      }

      expect game.dough.patches.map(patch => patch.is_torn) == was_thin
    }
  }

  expect was_thin.has(true) and was_thin.has(false)
}

// The drawings take it for granted that no patch has been turned over.
fn is_flat_and_in_the_room(dough: Sheet) -> Bool {
  has_simple_rim(dough) and dough.patches.all(patch => {
    shape = patch.shape(dough.points)
    (a, b, c) = (shape.a.in_mm(), shape.b.in_mm(), shape.c.in_mm())
    (b - a).cross(c - a) > 0.0 and b.length() < 1800.0
  })
}

// A rim that never doubles back on its way round the middle can't lap one flap over another.
fn has_simple_rim(dough: Sheet) -> Bool {
  rim = dough.points[dough.points.size - 84..]
  every i in 0..84 { rim[i].in_mm().cross(rim[(i + 1) % 84].in_mm()) > 0.0 }
}

fn stays_flat_and_in_the_room(recipe: Recipe, tosses: [Toss]) -> Bool {
  var game = Game(recipe)
  for toss in tosses {
    _ = game.toss(toss)
    while game.phase is :flying(_) {
      if not is_flat_and_in_the_room(game.dough) { return false }
      game.step()
    }
  }

  is_flat_and_in_the_room(game.dough)
}

test "no five tosses fold the sheet or fling it out of the room, even for one step" (
  recipe: Recipe,
  tosses: [Toss; 5],
) {
  set_time_limit(300s)
  expect stays_flat_and_in_the_room(recipe, tosses)
}

test "nor do the wildest" {
  set_time_limit(120s)
  recipe = each(Recipe.apple, Recipe.cheese, Recipe.cherry)
  toss = toss_of(100, each(0, 100), each(0, 50, 100), each(0, 135, 270))
  expect stays_flat_and_in_the_room(recipe, List.filled(5, toss))
}

test "a word that scores at the rim of the sheet is covered all the way round" {
  game = played(:cheese, List.filled(5, toss_of(60, each(45, 50, 55), 20, each(0, 130))))
  :scored(result) = game.phase else panic("the game isn't over")
  expect result.verdicts.has(:bare) and result.verdicts.has(:legible)
  shapes = game.dough.unbroken().map(patch => patch.shape(game.dough.points))
  for i, word in game.recipe.words() {
    if result.verdicts[i] != :legible { continue }
    near = shapes.filter(shape => shape.touches(word.box))
    expect perimeter(word.box).all(point => near.any(shape => shape.contains(point)))
  }
}

fn perimeter(box: Box) -> List<Point> {
  var points = List<Point>()
  for x in box.left..box.right by 1000 {
    points.extend([Point { x, y: box.top }, Point { x, y: box.bottom }])
  }

  for y in box.top..box.bottom by 1000 {
    points.extend([Point { x: box.left, y }, Point { x: box.right, y }])
  }

  points
}
