import ./plays { perfect_tosses, toss_of }

test "the aim is the old game's next toss, or else the last one that was made" {
  (old_game, mine) = (perfect_tosses(:apple), [toss_of(1, 2, 3, 4), toss_of(5, 6, 0, 8)])
  expect opening_aim([], []) == toss_of(40, 45, 0, 90)
  expect opening_aim(mine, []) == mine[1]
  expect opening_aim([], old_game) == old_game[0]
  expect opening_aim(mine, old_game) == old_game[2]
}
