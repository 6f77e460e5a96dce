import ../rules/geometry { Point }
import ../rules/plays { perfect_tosses, played, still, toss_of }
import ../rules/recipe { Recipe }

test "dough that has landed on the table is drawn just where it's scored" {
  game = played(:apple, perfect_tosses(:apple))
  pose = Pose(game, toss_of(each(0, 77), each(0, 41, 100), 80, 200))
  for point in game.dough.points {
    if not game.recipe.table_top().contains(point) { continue }
    flat = point.in_mm()
    expect (pose.place(flat) - vec3(flat.x, flat.y, 0.0)).length() < 0.001
  }
}

fn is_in_picture(point: Point, pose: Pose) -> Bool {
  spot = pose.camera().project(pose.place(point.in_mm()))
  0.0 < spot.x < camera.picture_width and 0.0 < spot.y < camera.picture_height
}

test "the camera keeps even a lopsided sheet in the picture while it's aimed" {
  toss = toss_of(100, 100, 100, each(0, 90, 135, 180))
  game = played(:apple, List.filled(4, toss))
  pose = Pose(game, toss)
  for point in game.dough.points { expect is_in_picture(point, pose) }
}

fn shows_every_tear(game: Game) -> Bool {
  pose = Pose(game, still)
  game.dough.patches.filter(patch => patch.is_torn).all(patch => {
    [patch.a, patch.b, patch.c].all(corner => is_in_picture(game.dough.points[corner], pose))
  })
}

test "a tear that hangs over the near edge of the table is in the last picture" {
  game = played(:cherry, [
    toss_of(44, 75, 64, 10), toss_of(76, 92, 80, 213), toss_of(69, 24, 22, 128),
    toss_of(48, 41, 87, 178), toss_of(31, 62, 40, 312),
  ])

  expect game.dough.torn_count() == 1
  expect shows_every_tear(game)
}

test "so is every tear that any five tosses make" (recipe: Recipe, tosses: [Toss; 5]) {
  set_time_limit(300s)
  expect shows_every_tear(played(recipe, tosses))
}
