import ./geometry { Point }
import ./plays { Bite, bitten, played, toss_of }

test "a scrap that's left on one side is measured by itself" {
  game = played(:cheese, [
    toss_of(100, 100, 0, 58), toss_of(100, 54, 24, 355), toss_of(56, 100, 18, 99),
    toss_of(100, 100, 24, 260), toss_of(100, 100, 5, 331),
  ])

  // Its eight patches lie from 26 to 85 cm left of the middle, and from 57 to 96 cm nearer.
  size_cm = Survey(game.dough).size_mm * 0.1
  expect (size_cm.x.round(), size_cm.y.round()) == (59.0, 39.0)
}

test "any torn sheet is the same size wherever it lies" (bites: [Bite; 6], x_cm: i8, y_cm: i8) {
  dough = bitten(bites)
  points = dough.points.map(point => Point {
    x: point.x + 10_000 * Int(x_cm),
    y: point.y + 10_000 * Int(y_cm),
  })

  expect (Survey(Sheet(points, dough.patches)).size_mm - Survey(dough).size_mm).length() < 1e-6
}
