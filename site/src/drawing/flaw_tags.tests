import ../rules/plays { final_score, opening_then, played, toss_of }
import ../rules/toss { Toss }

fn are_inside_and_apart(tags: [FlawTag]) -> Bool {
  every i, tag in tags {
    (low, high) = (tag.middle - tag_size * 0.5, tag.middle + tag_size * 0.5)
    low.x > 0.0 and low.y > 0.0 and high.x < 1000.0 and high.y < 750.0 and every j, other in tags {
      gap = (other.middle - tag.middle).abs()
      hides_flaw = low.x < other.spot.x < high.x and low.y < other.spot.y < high.y
      not hides_flaw and (i == j or gap.x > tag_size.x or gap.y > tag_size.y)
    }
  }
}

test "tags stay in the picture, and hide neither a flaw nor each other" (spots: [(u8, u8); 12]) {
  targets =
    spots.map(((x, y)) => (Cause.hole, vec2(F64(x), F64(y)).times(picture_size) * (1.0 / 255.0)))
  tags = lay_out(targets, [])
  expect tags.map(tag => (tag.cause, tag.spot)) == targets
  expect are_inside_and_apart(tags)
}

fn tags_after(last: Toss) -> List<(Cause, List<F64>)> {
  game = played(:apple, opening_then(last))
  tags_for(final_score(game).flaws, game, Pose(game, last)).map(tag => {
    (tag.cause, [tag.spot.x, tag.spot.y, tag.middle.x, tag.middle.y].map(at => at.round()))
  })
}

// In the last picture, the table's far corners are at x = 80 and 920, and y = 115. Its near ones
// are at x = 60 and 940, and y = 648.
test "a tag points at its corner of the table, or at its hole beyond the far edge" {
  expect tags_after(toss_of(50, 23, 5, 45)) == [
    (:bare, [920.0, 115.0, 934.0, 62.0]),
    (:bare, [60.0, 648.0, 66.0, 700.0]),
    (:bare, [940.0, 648.0, 934.0, 700.0]),
  ]

  expect tags_after(toss_of(50, 55, 100, 45)) == [(:hole, [761.0, 63.0, 848.0, 63.0])]
}

// No two-star game with more flaws was found, in a search of some 5,000.
test "there's room for six holes and three bare corners" {
  last = toss_of(39, 50, 85, 130)
  game = played(:cherry, [
    toss_of(73, 74, 83, 94), toss_of(95, 73, 78, 332), toss_of(43, 46, 62, 194),
    toss_of(90, 69, 93, 36), last,
  ])

  tags = tags_for(final_score(game).flaws, game, Pose(game, last))
  expect tags.map(tag => tag.cause) == List.filled(6, Cause.hole) + List.filled(3, Cause.bare)
  expect are_inside_and_apart(tags)
}
