test "a good best is read, whatever is saved beside it" (
  good: Best,
  other: json.Tree,
  points: Int,
  stars: Int,
) {
  apple = `"apple":` + json.encode(good)
  cherry =
    `"cherry":` + each(json.encode(other), json.fill(`{"points":?,"stars":?}`, points, stars))
  entries = each("{apple},{cherry}", "{cherry},{apple}")
  expect read_bests(`{"by_recipe":{` + entries + `}}`)?.of_recipe(:apple) == good
}

test "bests are read as they were saved" (bests: Bests) {
  expect read_bests(json.encode(bests)) == bests
}
