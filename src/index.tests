import ./helpers

test "candidates come from the most selective field" {
  (parsed, all) = helpers.load(
    "field site\nfield mac: split \";\"\nsource s\nmatch \"m\": same site and same mac",
    ["site,mac\nhq,a;a\nhq,A;b\nhq,b\nhq,c\n,b"],
  )

  var index = Index.new(all, [[0], [1], [2], [3], [4]], parsed.matches)
  rule = parsed.matches[0]
  expect index.candidates(rule, 0) == [0, 1]
  expect index.candidates(rule, 2) == [1, 2, 4]
  expect index.candidates(rule, each(3, 4)).is_empty()

  index.join([0, 1], [[0, 1], [], [2], [3], [4]])
  expect index.candidates(rule, 0) == [0, 1, 2, 3]
}
