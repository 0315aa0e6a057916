import ./helpers

test "a group follows a chain, and a refused match splits it" {
  (parsed, all, _) = helpers.load("field mac: split \";\"\nsource s\nmatch \"m\": same mac", [
    "mac\na\na;b\nb;c\nc\nz\nz",
  ])

  state = Partition.new(all, parsed.vetoes, parsed.matches)
  rule = parsed.matches[0]
  var search = Search.new(all.size)
  chain = search.groups(state, rule, [0], _ => true)
  expect chain.map(group => group.entries) == [[0, 1, 2, 3]]
  expect chain[0].links.map(link => (link.left, link.right)) == [(0, 1), (1, 2), (2, 3)]

  split = search.groups(state, rule, [0], link => link != Link { left: 1, right: 2 })
  expect split.map(group => group.entries) == [[0, 1], [2, 3]]
  expect search.groups(state, rule, [5, 0, 1], _ => true).size == 2
}
