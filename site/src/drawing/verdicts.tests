import test_tabs { BrowserTab, TestColor, becomes_true, css, wait }
import ../rules/geometry { heading }
import ../rules/cover
import ../rules/game { Game }
import ../rules/plays { final_score, opening_then, played, still, toss_of }
import ../rules/recipe { Recipe }
import ../rules/toss { Toss }
import ../steps { color_at, make_tosses, open_game, set_sliders }
import ./pose { Pose }

// Returns as the score appears, before any word but the first few has been marked.
fn play_to_the_score(recipe: Recipe, tosses: [Toss]) -> BrowserTab {
  tab = open_game()
  tab.click(css("#recipe-{recipe.name}"))
  make_tosses(tab, tosses[..4])
  set_sliders(tab, tosses[4])
  tab.click(css("#toss"))
  expect becomes_true(4s, () => tab.is_visible(css(".results")))
  tab
}

fn colors_at(tab: BrowserTab, spots: [Vector]) -> List<TestColor> {
  spots.map(spot => color_at(tab, spot.x, spot.y))
}

fn in_picture(game: Game, flat: Vector) -> Vector { Pose(game, still).spot_of(flat) }

fn index_of(game: Game, text: Str) -> Int {
  game.recipe.words().find_where(word => word.text == text) else panic("no such word")
}

fn lightness(color: TestColor) -> Int { (21 * color.r + 72 * color.g + 7 * color.b) / 100 }

fn contrast(colors: [TestColor]) -> Int {
  (colors.map(lightness).max() else 0) - (colors.map(lightness).min() else 0)
}

// Six points round the spot that a word's ring would mark. None is level with it, or right above
// it.
fn ring_of(game: Game, text: Str) -> List<Vector> {
  loss = final_score(game).losses[index_of(game, text)] else panic("that word wasn't lost")
  middle = in_picture(game, loss.spot.middle())
  List.filled_by(6, i => middle + heading(tau * (F64(i) + 0.25) / 6.0) * ring_radius)
}

// A point on the top edge of a word's box, where there are no letters.
fn edge_of(game: Game, text: Str) -> Vector {
  box = game.recipe.words()[index_of(game, text)].box
  in_picture(game, Point { x: (3 * box.left + box.right) / 4, y: box.top }.in_mm())
}

fn darkened(before: [TestColor], after: [TestColor]) -> List<Bool> {
  List.filled_by(before.size, i => 4 * lightness(after[i]) < 3 * lightness(before[i]))
}

test "only the lost word is outlined, and a ring marks its speck of a hole" with test_tabs {
  set_time_limit(120s)
  tosses = opening_then(toss_of(50, 55, 100, 90))
  game = played(:apple, tosses)
  spots = ring_of(game, "plump") + ["plump", "crumbs,", "cloth"].map(text => edge_of(game, text))
  tab = play_to_the_score(:apple, tosses)
  before = colors_at(tab, spots)
  wait(3s)
  expect darkened(before, colors_at(tab, spots)) == List.filled(7, true) + [false, false]
}

test "a small part gets a ring, and a large one doesn't" with test_tabs {
  set_time_limit(120s)
  tosses = List.filled(5, toss_of(40, 65, 0, 90))
  game = played(:cherry, tosses)
  rings = ["crisp,", "white", "kirsch."].map(text => ring_of(game, text))
  tab = play_to_the_score(:cherry, tosses)
  before = rings.map(ring => colors_at(tab, ring))
  wait(3s)
  is_ringed = [0, 1, 2].map(i => not darkened(before[i], colors_at(tab, rings[i])).has(false))
  expect is_ringed == [true, true, false]
}

test "just the part that lost a word is colored, and its letters stand out as much as before"
    with test_tabs {
  set_time_limit(240s)
  (recipe, toss, text) = each(
    (Recipe.cherry, toss_of(40, 65, 0, 90), "kirsch."),
    (Recipe.cherry, toss_of(40, 65, 0, 90), "bake"),
    (Recipe.cheese, toss_of(60, 45, 20, 0), "warm."),
  )

  game = played(recipe, List.filled(5, toss))
  box = recipe.words()[index_of(game, text)].box
  loss = final_score(game).losses[index_of(game, text)] else panic("that word wasn't lost")

  // This is a row of points across the word, less any that's within 5 mm of the edge of the part.
  var inside = List<Vector>(), outside = List<Vector>()
  for x in box.left + 6000..box.right - 6000 by 5000 {
    y = (box.top + box.bottom) / 2
    near = [-5000, 0, 5000].map(step => cover.is_bare(Point { x: x + step, y }, loss.part.shapes))
    spot = in_picture(game, Point { x, y }.in_mm())
    if not near.has(not loss.part.is_bare) { inside.push(spot) }
    if not near.has(loss.part.is_bare) { outside.push(spot) }
  }

  expect inside.size > 5 and outside.size > 5
  tab = play_to_the_score(recipe, List.filled(5, toss))
  (inside_before, outside_before) = (colors_at(tab, inside), colors_at(tab, outside))
  wait(3s)
  inside_after = colors_at(tab, inside)
  expect colors_at(tab, outside) == outside_before
  expect every i, color in inside_after { color != inside_before[i] }
  expect 10 * contrast(inside_after) >= 9 * contrast(inside_before)
}

test "a tag moves down only if it would hide the ring" {
  overhead = Camera(vectors.vec3(0.0, 0.0, 0.0), 90.0, 1.0)
  box = Box { left: -100_000, top: -37_000, right: 100_000, bottom: 37_000 }
  (x, y, tag_y) = each((0, 37_000, 439.0), (90_000, 37_000, 409.0), (0, -37_000, 409.0))
  loss = Loss {
    percent: 0,
    part: Part { shapes: [], is_bare: true },
    spot: Box { left: x, top: y, right: x, bottom: y },
  }

  expect (tag_spot(overhead, box, loss) - vec2(500.0, tag_y)).length() < 0.001
}
