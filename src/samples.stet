// Picks a few of an entry's records to stand for all of them. The records of repeated scans mostly
// agree in the fields that vetoes test, so there's no need to try every pair. search.stet says how
// this fits into the search.
import ./conditions { are_vetoed, cell_of }
import ./records { Record }
import ./rules { Rule }

// A record is compared with this many samples at most, so that varied records cost little.
const max_compared = 8

pub spec fn has_vetoed_fields(fields: [Size], vetoes: [Rule]) -> Bool {
  every veto in vetoes {
    every test in veto.tests { fields.has(test.field) }
  }
}

spec fn have_same_keys(left: Record, right: Record, field: Int) -> Bool {
  cell_of(left, field).size == cell_of(right, field).size
    and every at, value in cell_of(left, field) { value.key == cell_of(right, field)[at].key }
}

spec fn stands_for(fields: [Size], all: [Record], one: Size, record: Size) -> Bool {
  one == record
    or (one < all.size
      and record < all.size
      and every field in fields { have_same_keys(all[one], all[record], field) })
}

// The samples are records of the entry, and each of its records agrees with one in these fields.
pub spec fn are_samples(fields: [Size], all: [Record], samples: [Size], entry: [Size]) -> Bool {
  (every one in samples { entry.has(one) }) and every record in entry {
    any one in samples { stands_for(fields, all, one, record) }
  }
}

// A veto covers two entries just if it covers their samples.
pub proof fn samples_are_vetoed(
  vetoes: [Rule],
  fields: [Size],
  all: [Record],
  samples: [Size],
  entry: [Size],
  other: [Size],
) {
  require has_vetoed_fields(fields, vetoes), are_samples(fields, all, samples, entry)
  claim are_vetoed(vetoes, all, samples, other) == are_vetoed(vetoes, all, entry, other)
}

// Returns each field that a veto tests, or in which a match looks for a given value.
pub fn sampled_fields(vetoes: [Rule], matches: [Rule]) -> List<Size> {
  claim has_vetoed_fields(result, vetoes)

  tests = vetoes.flat_map(veto => veto.tests)
    + matches.flat_map(rule => rule.tests.filter(test => test.check is not :same))
  Set.of(tests.map(test => test.field)).keys()
}

fn are_alike(fields: [Size], left: Record, right: Record) -> Bool {
  claim result == every field in fields { have_same_keys(left, right, field) }

  for field in fields {
    ours = left.cells[field]
    theirs = right.cells[field]
    if ours.size != theirs.size { return false }
    for at, value in ours {
      if value.key != theirs[at].key { return false }
    }
  }

  true
}

// Leaves out records that have the same values in these fields as an earlier one. So the first
// record, or pair of records, that passes a test of those fields is still the first.
pub fn sample(fields: [Size], all: [Record], entry: [Size]) -> List<Size> {
  claim are_samples(fields, all, result, entry)

  var samples = List<Size>()
  for record in entry {
    recent = samples.last_items(max_compared)
    if not recent.any(earlier => are_alike(fields, all[earlier], all[record])) {
      samples.push(record)
    }
  }

  samples
}
