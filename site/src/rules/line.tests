import ./game { Game }
import ./plays { opening_then, played, still, tearing_tosses, toss_of }
import ./recipe { Recipe }

fn outcomes(tosses: [Toss]) -> List<Outcome> {
  played(:apple, tosses).lines.map(line => line.outcome)
}

test "a toss that tears nothing is noted with how thin it got" {
  expect outcomes(opening_then(toss_of(50, 23, 5, 45)))
    == [:thinnest(408), :thinnest(276), :thinnest(194), :thinnest(134), :thinnest(131)]
}

test "a toss that tears is noted with its own tears, and not the sheet's" {
  expect outcomes(tearing_tosses())
    == [:thinnest(427), :thinnest(246), :thinnest(146), :tore(44), :tore(1)]
}

test "a sheet that's all holes has no thickness to note" {
  expect Line(still, 0, none).outcome == :nothing_whole
}

// This watches every patch at every moment of a toss, and only then works out its line.
fn watched_line(edit game: Game, toss: Toss) -> Line {
  var moments = [copy game.dough].list()
  lines_before = copy game.lines
  _ = game.toss(toss)
  while game.phase is :flying(_) {
    expect game.lines == lines_before
    game.step()
    moments.push(game.dough)
  }

  tears = moments[0].unbroken().size - game.dough.unbroken().size
  if tears > 0 { return Line { toss, outcome: :tore(tears) } }
  seen = moments.flat_map(dough => dough.unbroken().map(patch => patch.thickness(dough.points)))
  Line { toss, outcome: if seen.min() is some(least) { :thinnest(least) } else { :nothing_whole } }
}

test "the lines are what a watcher of every patch would write" {
  set_time_limit(120s)
  wild = toss_of(100, 100, 100, 90)
  tosses = each(
    [still, wild, still, wild, still],
    [wild, wild, wild, toss_of(0, 5, 50, 200), wild],
    List.filled(5, toss_of(100, 100, 0, 90)),
  )

  var game = Game(each(Recipe.apple, Recipe.cheese, Recipe.cherry)), expected = List<Line>()
  for toss in tosses {
    expected.push(watched_line(edit game, toss))
    expect game.lines == expected
    expect game.lines.sum(line => line.tears()) == game.dough.torn_count()
  }
}
