import ./helpers

const rules_text = "field serial\nsource s\nveto \"two serials\": different serial"

test "a veto stops a whole group from joining, and holds for the entries that grow" {
  (parsed, all, _) = helpers.load(rules_text, ["id,serial\na,x\nb,\nc,y\nd,"])
  var partition = Partition.new(all, parsed.vetoes, parsed.matches)
  a_and_c = Clash { veto: 0, pair: conditions.Pair { left: 0, right: 2 } }
  expect partition.join([0, 1, 2]) == a_and_c
  expect partition.entries() == [[0], [1], [2], [3]]

  expect partition.join([1, 2]) is none and partition.join([0, 3]) is none
  expect partition.clash(0, 1) == a_and_c and partition.join([0, 1]) == a_and_c
  expect partition.entries() == [[0, 3], [1, 2]]
  expect partition.entry_of == [0, 1, 1, 0]
}
