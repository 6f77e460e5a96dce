fn bare(word: Word) -> Text { word.text.lower_ascii().replace(",", "").replace(".", "") }

test "every word is on the table, in a place of its own, and is printed only once" {
  recipe = each(Recipe.apple, Recipe.cheese, Recipe.cherry)
  words = recipe.words()
  for i, word in words {
    expect word.spots().all(spot => recipe.table_top().contains(spot))
    expect not words[..i].any(other => other.box.overlaps(word.box) or bare(other) == bare(word))
  }
}

test "a word's spots are in its box, and include its corners" {
  word = Word { text: "up", box: Box { left: 0, top: 10, right: 40, bottom: 30 } }
  expect word.spots().size == 15 and word.spots().all(spot => word.box.contains(spot))
  expect word.spots().has(Point { x: each(0, 40), y: each(10, 30) })
}
