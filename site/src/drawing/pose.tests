import ../rules/plays { perfect_tosses, played, toss_of }

test "dough that has landed on the table is drawn just where it's scored" {
  game = played(:apple, perfect_tosses(:apple))
  pose = Pose(game, toss_of(each(0, 77), each(0, 41, 100), 80, 200))
  for point in game.dough.points {
    if not game.recipe.table_top().contains(point) { continue }
    flat = point.in_mm()
    expect (pose.place(flat) - vec3(flat.x, flat.y, 0.0)).length() < 0.001
  }
}

test "the camera keeps even a lopsided sheet in the picture while it's aimed" {
  toss = toss_of(100, 100, 100, each(0, 90, 135, 180))
  game = played(:apple, List.filled(4, toss))
  pose = Pose(game, toss)
  for point in game.dough.points {
    spot = pose.camera().project(pose.place(point.in_mm()))
    expect 0.0 < spot.x < camera.picture_width and 0.0 < spot.y < camera.picture_height
  }
}
