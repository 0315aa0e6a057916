import random
import ./helpers
import ./matching { is_match }

test "candidates come from the most selective field" {
  (parsed, all, _) = helpers.load(
    "field site\nfield mac: split \";\"\nsource s\nmatch \"m\": same site and same mac",
    ["site,mac\nhq,a;a\nhq,A;b\nhq,b\nhq,c\n,b"],
  )

  var state = Partition.new(all, parsed.vetoes, parsed.matches)
  rule = parsed.matches[0]
  expect Sieve(state, rule).candidates(0) == [0, 1]
  expect Sieve(state, rule).candidates(2) == [1, 2, 4]
  expect Sieve(state, rule).candidates(each(3, 4)).is_empty()

  expect state.join([0, 1]) is none
  expect Sieve(state, rule).candidates(0) == [0, 0, 2, 3]
}

const four_fields = """
  field a: split ";"
  field b: split ";"
  field c: split ";"
  field d: split ";"
  source s
  match "m": same a and same b and same c and same d
  """

// Some of these rows have a gap, and some have too many combinations.
fn random_row(edit rng: random.Rng) -> Text {
  sizes = if rng.below(8) == 0 { [1, 9, 9, 9] } else { [1, 1, 1, 2] }
  cells = List.filled_by(4, _ => {
    size = if rng.below(20) == 0 { 0 } else { sizes[rng.below(4)] }
    List.filled_by(size, _ => "{rng.below(6)}").join(";")
  })

  cells.join(",")
}

test "splitting buckets loses no match, and keeps their order" (seed: u64) {
  var rng = random.new(seed)
  rows = List.filled_by(60, _ => random_row(edit rng))
  (parsed, all, _) = helpers.load(four_fields, ["a,b,c,d\n{rows.join("\n")}"])
  var state = Partition.new(all, parsed.vetoes, parsed.matches)
  for entry in 0..10 {
    expect state.join([entry, 20 + 3 * entry + rng.below(3)]) is none
  }

  rule = parsed.matches[0]
  plain = Sieve(state, rule)
  var sieve = Sieve(state, rule)
  for _ in 0..patience {
    for entry in 0..all.size { sieve.note_misses(entry, many_misses) }
  }

  var saved = 0
  for entry in 0..all.size {
    (few, many) = (sieve.candidates(entry), plain.candidates(entry))
    expect Set.of(few.filter(other => is_match(state, rule, entry, other))).keys()
      == Set.of(many.filter(other => is_match(state, rule, entry, other))).keys()
    saved += many.size - few.size
  }

  expect saved > 0
}
