import ./plays { opening_then, perfect_tosses, played, still, tearing_tosses, toss_of }
import ./toss { Toss }

fn finish(tosses: [Toss], recipe: Recipe = :apple) -> FinishedGame {
  FinishedGame.of(played(recipe, tosses)) else panic("the game isn't over")
}

fn saved(game: FinishedGame) -> Text { json.encode(BestGame { game }) }

test "more stars win, even with fewer points" {
  more_points = finish(List.filled(5, toss_of(80, 43, 40, 90)))
  more_stars = finish(List.filled(5, toss_of(20, 80, 40, 90)))
  expect (more_points.points, more_points.stars, more_stars.points, more_stars.stars)
    == (226, 0, 205, 1)

  var best = BestGame()
  expect best.offer(more_points) and best.offer(more_stars) and not best.offer(more_points)
  expect best.game == more_stars
}

test "with as many stars, more points win, and a tie keeps the older game" {
  var best = BestGame()
  expect best.offer(finish(opening_then(toss_of(50, 23, 5, 45))))
  older = finish(opening_then(toss_of(50, 55, 100, 45)))
  newer = finish(opening_then(toss_of(50, 55, 100, 270)))
  expect best.offer(older) and not best.offer(newer) and best.game == older
}

test "a game that was really played is read back" {
  set_time_limit(120s)
  recipe = each(Recipe.apple, Recipe.cheese, Recipe.cherry)
  game = finish(
    each(
      perfect_tosses(recipe),
      perfect_tosses(recipe)[..4] + [toss_of(50, 55, 100, 45)],
      tearing_tosses(),
      List.filled(5, still),
      List.filled(5, toss_of(100, 100, 0, 90)),
    ),
    recipe: recipe,
  )

  expect read_best_game(recipe, saved(game))?.game == game
}

test "a damaged game is dropped" {
  text = saved(finish(tearing_tosses()))
  last = `,{"toss":{"lift":40,"spin":25,"grip":{"reach":0,"bearing":90}},"outcome":{"tore":1}}`
  damages = [
    (last, ""),
    (last, last + last),
    (`"lift":40`, `"lift":101`),
    (`"bearing":90`, `"bearing":360`),
    (`"reach":0,`, ""),
    (`,"grip":{"reach":0,"bearing":90}`, ""),
    (`"tore":1`, `"tore":0`),
    (`"thinnest":146`, `"thinnest":99`),
    (`"points":269`, `"points":371`),
    (`"points":269`, `"points":-1`),
    (`"stars":1`, `"stars":2`),
    (`"stars":1`, `"stars":4`),
    (`"points":269,"stars":1`, `"points":370,"stars":3`),
    (`"stars":1}}`, `"sta`),
  ]

  expect read_best_game(:apple, text) is not none
  for (good, bad) in damages {
    expect read_best_game(:apple, text.replace(good, bad)) is none
  }
}
