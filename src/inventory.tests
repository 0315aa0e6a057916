import ./helpers

test "each entry gets its own values and history" {
  (parsed, all, _) = helpers.load(
    "field serial\nfield os\nsource a\nsource b\nmatch \"serial\": same serial\nkeep os: from b",
    ["serial,os\n1,DOS\n2,DOS\n3,", "serial,os\n2,BSD\n1,"],
  )

  combined = build(parsed, all)
  expect combined.entries.map(entry => entry.records) == [[0, 4], [1, 3], [2]]
  expect combined.entry_of == [0, 1, 2, 1, 0]
  expect combined.entries.map(entry => entry.verdicts[1].kept.map(os => os.record))
    == [[0], [3], []]
  expect combined.entries.map(entry => entry.history.map(step => step.found.right.record))
    == [[4], [3], []]
}
