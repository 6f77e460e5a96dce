test "a good best is read, whatever is saved beside it" (
  good: BestResult,
  texts: List<Text>?,
  points: Int,
  stars: Int,
) {
  apple = `"apple":` + json.encode(good)
  cherry = `"cherry":` + each(
    json.encode(texts),
    json.encode(texts?.first()),
    json.encode(points),
    json.encode(points > 0),
    json.fill(`{"points":?,"stars":?}`, points, stars),
    json.fill(`{"points":?}`, texts),
  )
  entries = each("{apple},{cherry}", "{cherry},{apple}")
  expect read_best_results(`{"by_recipe":{` + entries + `}}`)?.of_recipe(:apple) == good
}

test "bests are read as they were saved" (bests: BestResults) {
  expect read_best_results(json.encode(bests)) == bests
}
