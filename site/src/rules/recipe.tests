fn bare(word: Word) -> Text { word.text.lower_ascii().replace(",", "").replace(".", "") }

test "every word is on the table, in a place of its own, and is printed only once" {
  recipe = each(Recipe.apple, Recipe.cheese, Recipe.cherry)
  (words, table_top) = (recipe.words(), recipe.table_top())
  for i, word in words {
    expect table_top.left <= word.box.left < word.box.right <= table_top.right
    expect table_top.top <= word.box.top < word.box.bottom <= table_top.bottom
    expect not words[..i].any(other => other.box.overlaps(word.box) or bare(other) == bare(word))
  }
}
