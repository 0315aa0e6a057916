import ./conditions { find_clash }
import ./helpers
import ./worlds { for_worlds }

test "a run of records that agree in the tested fields has one sample" {
  (parsed, all, _) = helpers.load(
    "field serial\nfield ip\nsource s\nmatch \"m\": same ip\nveto \"v\": different serial",
    ["serial,ip\n,1\nx,2\n,3\nX,4\ny,5"],
  )

  expect sample(sampled_fields(parsed.vetoes, parsed.matches), all, [0, 1, 2, 3, 4]) == [0, 1, 4]
}

test "the samples give the very veto and records that the whole entries do" (seed: u64) {
  for_worlds(seed, (world, _) => {
    (parsed, all, _) = helpers.load_world(world)
    fields = sampled_fields(parsed.vetoes, [])
    rows = List<Size>.filled_by(all.size, row => row)
    for cut in 0..all.size {
      (left, right) = (sample(fields, all, rows[..cut]), sample(fields, all, rows[cut..]))
      expect find_clash(parsed.vetoes, all, left, right)
        == find_clash(parsed.vetoes, all, rows[..cut], rows[cut..])
    }
  })
}
