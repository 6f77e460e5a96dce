import ./plays { perfect_tosses, played, tearing_tosses, toss_of }

test "a game that's played on from any toss is the one that was played by hand" {
  set_time_limit(120s)
  (recipe, tosses) = each(
    (Recipe.apple, tearing_tosses()),
    (Recipe.cheese, List.filled(5, toss_of(100, 100, 50, 135))),
    (Recipe.cherry, perfect_tosses(:cherry)),
  )

  // On the page, a frame can ask for more steps after the dough has landed.
  var by_hand = Game(recipe)
  for made, toss in tosses {
    expect game_after(recipe, tosses[..made]) == by_hand
    _ = by_hand.toss(toss)
    for _ in 0..300 { by_hand.step() }
  }
}
