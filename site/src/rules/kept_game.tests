import ./plays { perfect_tosses, played, tearing_tosses, toss_of }
import ./replay { game_after }

fn reloaded(game: Game) -> Game {
  kept = read_kept_game(json.encode(KeptGame.of(game, [])))
  game_after(kept.recipe, kept.tosses)
}

test "a reload before any toss changes nothing, and one during it gives the game as it lands" {
  set_time_limit(120s)
  (recipe, tosses) = each(
    (Recipe.apple, tearing_tosses()),
    (Recipe.cheese, List.filled(5, toss_of(100, 100, 50, 135))),
    (Recipe.cherry, perfect_tosses(:cherry)),
  )

  var game = Game(recipe)
  for toss in tosses {
    expect reloaded(game) == game
    _ = game.toss(toss)
    for _ in 0..100 { game.step() }
    from_the_air = reloaded(game)
    while game.phase is :flying(_) { game.step() }
    expect from_the_air == game
  }
}

test "of a scored game, only the recipe is kept" {
  tosses = perfect_tosses(:cherry)
  expect KeptGame.of(played(:cherry, tosses), tosses)
    == KeptGame { recipe: :cherry, tosses: [], followed: [] }
}

test "a game that's missing or damaged gives way to fresh Apple dough" {
  toss = `{"lift":40,"spin":65,"grip":{"reach":0,"bearing":90}}`
  text = `{"recipe":"cherry","tosses":[` + toss + `],"followed":[]}`
  expect read_kept_game(text)
    == KeptGame { recipe: :cherry, tosses: [toss_of(40, 65, 0, 90)], followed: [] }

  damages = [
    (`"cherry"`, `"plum"`),
    (`"recipe":"cherry",`, ""),
    (`"lift":40`, `"lift":101`),
    (`"spin":65`, `"spin":-1`),
    (`"bearing":90`, `"bearing":360`),
    (`"reach":0,`, ""),
    (toss, List.filled(6, toss).join(",")),
    ("[{toss}]", "null"),
    (`,"followed":[]`, ""),
    ("[]", "[{toss}]"),
    ("[]", "[{List.filled(6, toss).join(",")}]"),
    ("[]}", "["),
    (text, ""),
  ]

  fresh = KeptGame { recipe: :apple, tosses: [], followed: [] }
  expect read_kept_game(none) == fresh
  for (good, bad) in damages { expect read_kept_game(text.replace(good, bad)) == fresh }
}
