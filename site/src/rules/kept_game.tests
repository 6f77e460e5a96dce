import ./plays { perfect_tosses, played, tearing_tosses, toss_of }
import ./replay { game_after }

fn reloaded(game: Game) -> Game {
  kept = read_kept_game(json.encode(KeptGame.of(game, [])))
  game_after(kept.recipe, kept.tosses)
}

test "a reload before any toss changes nothing, and one during it gives the game as it lands" {
  set_time_limit(120s)
  (recipe, tosses) = each(
    (Recipe.apple, tearing_tosses()),
    (Recipe.cheese, List.filled(5, toss_of(100, 100, 50, 135))),
    (Recipe.cherry, perfect_tosses(:cherry)),
  )

  var game = Game(recipe)
  for toss in tosses {
    expect reloaded(game) == game
    _ = game.toss(toss)
    for _ in 0..100 { game.step() }
    from_the_air = reloaded(game)
    while game.phase is :flying(_) { game.step() }
    expect from_the_air == game
  }
}

test "of a scored game, only the recipe is kept" {
  tosses = perfect_tosses(:cherry)
  expect KeptGame.of(played(:cherry, tosses), tosses)
    == KeptGame { recipe: :cherry, tosses: [], followed: [] }
}

test "the aim is the old game's next toss, or else the last one that was made" {
  (old_game, mine) = (perfect_tosses(:apple), [toss_of(1, 2, 3, 4), toss_of(5, 6, 0, 8)])
  expect KeptGame { recipe: :apple, tosses: [], followed: [] }.aim() is none
  expect KeptGame { recipe: :apple, tosses: mine, followed: [] }.aim() == mine[1]
  expect KeptGame { recipe: :apple, tosses: [], followed: old_game }.aim() == old_game[0]
  expect KeptGame { recipe: :apple, tosses: mine, followed: old_game }.aim() == old_game[2]
}

test "a game that's missing or damaged gives way to fresh Apple dough" {
  toss = `{"lift":40,"spin":65,"grip":{"reach":0,"bearing":90}}`
  text = `{"recipe":"cherry","tosses":[` + toss + `],"followed":[]}`
  expect read_kept_game(text)
    == KeptGame { recipe: :cherry, tosses: [toss_of(40, 65, 0, 90)], followed: [] }

  damages = [
    (`"cherry"`, `"plum"`),
    (`"recipe":"cherry",`, ""),
    (`"lift":40`, `"lift":101`),
    (`"spin":65`, `"spin":-1`),
    (`"bearing":90`, `"bearing":360`),
    (`"reach":0,`, ""),
    (toss, List.filled(6, toss).join(",")),
    ("[{toss}]", "null"),
    (`,"followed":[]`, ""),
    ("[]", "[{toss}]"),
    ("[]", "[{List.filled(6, toss).join(",")}]"),
    ("[]}", "["),
    (text, ""),
  ]

  fresh = KeptGame { recipe: :apple, tosses: [], followed: [] }
  expect read_kept_game(none) == fresh
  for (good, bad) in damages { expect read_kept_game(text.replace(good, bad)) == fresh }
}
