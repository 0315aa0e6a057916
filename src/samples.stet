// Picks a few of an entry's records to stand for all of them. The records of repeated scans mostly
// agree in the fields that vetoes test, so there's no need to try every pair.
import ./conditions { cell_of }
import ./records { Record }
import ./rules { Rule }

// A record is compared with this many samples at most, so that varied records cost little.
const max_compared = 8

// Returns each field that a veto tests, or in which a match looks for a given value.
pub fn sampled_fields(vetoes: [Rule], matches: [Rule]) -> List<Size> {
  tests = vetoes.flat_map(veto => veto.tests)
    + matches.flat_map(rule => rule.tests.filter(test => test.check is not :same))
  Set.of(tests.map(test => test.field)).keys()
}

fn are_alike(fields: [Size], left: Record, right: Record) -> Bool {
  for field in fields {
    ours = left.cells[field]
    theirs = right.cells[field]
    if ours.size != theirs.size { return false }
    for at, value in ours {
      if value.key != theirs[at].key { return false }
    }
  }

  true
}

// Leaves out records that have the same values in these fields as an earlier one. So the first
// record, or pair of records, that passes a test of those fields is still the first.
pub fn sample(fields: [Size], all: [Record], entry: [Size]) -> List<Size> {
  var samples = List<Size>()
  for record in entry {
    recent = samples.last_items(max_compared)
    if not recent.any(earlier => are_alike(fields, all[earlier], all[record])) {
      samples.push(record)
    }
  }

  samples
}
