import ./plays { final_score, opening_then, played, toss_of }
import ./game { Game }
import ./recipe { Recipe }
import ./toss { Toss }

fn lost_words(game: Game) -> List<(Word, Loss)> {
  var lost = List<(Word, Loss)>()
  result = final_score(game)
  for i, word in game.recipe.words() {
    if result.losses[i] is some(loss) { lost.push((word, loss)) }
  }

  lost
}

// Tries the middle of each square of this many microns.
fn percent_colored(word: Word, loss: Loss, gap: Int = 250) -> F64 {
  var tried = 0, colored = 0
  for x in word.box.left + gap / 2..word.box.right by gap {
    for y in word.box.top + gap / 2..word.box.bottom by gap {
      tried += 1
      if cover.is_bare(Point { x, y }, loss.part.shapes) == loss.part.is_bare { colored += 1 }
    }
  }

  100.0 * F64(colored) / F64(tried)
}

test "one word is lost to a speck of a hole at its right-hand end" {
  game = played(:apple, opening_then(toss_of(50, 55, 100, 90)))
  expect (final_score(game).points(), final_score(game).stars()) == (359, 1)
  [(word, loss)] = lost_words(game) else panic("just one word is lost")
  expect word.text == "plump" and percent_colored(word, loss).to_fixed(1) == "0.2"
  expect loss.is_too_small_to_see() and loss.spot.left > word.box.right - 10_000
}

test "only a small part gets a ring" {
  game = played(:cherry, List.filled(5, toss_of(40, 65, 0, 90)))
  result = final_score(game)
  expect (result.points(), result.stars(), lost_words(game).size) == (325, 1, 15)
  expect result.verdicts.count(verdict => verdict == :torn) == 5
  expect result.verdicts.count(verdict => verdict == :thick) == 10

  shares = Map.of(lost_words(game), ((word, loss)) => (word.text, percent_colored(word, loss)))
  expect shares.get("cherries.") is some(share) and 45.0 < share < 55.0
  expect shares.get("crisp,")?.to_fixed(1) == "0.7" and shares.get("white")?.to_fixed(1) == "0.2"
  ringed = lost_words(game).filter(((_, loss)) => loss.is_too_small_to_see())
  expect ringed.map(((word, _)) => word.text) == ["crisp,", "white", "as"]
}

test "a band that slants across nearly half of a short word needs no ring" {
  (first, hard, soft) = (toss_of(10, 75, 21, 0), toss_of(15, 75, 28, 0), toss_of(13, 14, 14, 0))
  lost = lost_words(played(:cherry, [first, hard, hard, soft, hard]))
  (word, loss) = lost.first_where(((it, _)) => it.text == "a") else panic("that word is lost")
  expect percent_colored(word, loss).round() == 46.0 and not loss.is_too_small_to_see()
}

test "a sliver that's one micron wide is found, however long it is" {
  box = Box { left: 0, top: 0, right: 300_000, bottom: 74_000 }
  below = Triangle {
    a: Point { x: -900_000, y: 1 },
    b: Point { x: 900_000, y: 1 },
    c: Point { x: 0, y: 900_000 },
  }

  spot = Part { shapes: [below], is_bare: true }.largest_piece(box)
  expect spot.top == 0 and spot.length() <= 1000
}

test "in any game, a part with a ring is small, and one without can be seen" (
  recipe: Recipe,
  tosses: [Toss; 5],
) {
  set_time_limit(300s)
  for (word, loss) in lost_words(played(recipe, tosses)) {
    size = word.box.size_mm()
    percent = percent_colored(word, loss, gap: 2000)
    if loss.is_too_small_to_see() {
      expect percent < 40.0
    } else {
      expect percent / 100.0 * size.x * size.y > 100.0
    }
  }
}
