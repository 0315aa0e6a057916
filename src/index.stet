// Finds the records that share a value with an entry, so that the rest needn't be compared with it.
import ./records { Record }
import ./rules { Rule }

// A bucket lists the records that have one value in one field.
type FieldIndex { buckets: List<List<Size>>, buckets_of_record: List<List<Size>> }

fn FieldIndex.new(all: [Record], field: Size) -> FieldIndex {
  var holders = Map<Text, List<Size>>()
  for number, record in all {
    for value in record.cells[field] {
      edit bucket = holders.get_or_insert(value.key, [])
      if bucket.last() != number { bucket.push(number) }
    }
  }

  buckets = holders.values().filter(bucket => bucket.size > 1)
  var buckets_of_record = List.filled(all.size, List<Size>())
  for number, bucket in buckets {
    for record in bucket { buckets_of_record[record].push(number) }
  }

  FieldIndex { buckets, buckets_of_record }
}

fn FieldIndex.buckets_of(self, entry: [Size]) -> List<Size> {
  var found = List<Size>()
  for record in entry { found.extend(@buckets_of_record[record]) }
  found.sort()
  found.dedup()
  found
}

pub type Index { fields: Map<Int, FieldIndex> }

// Indexes each field that a match tests with `same`.
pub fn Index.new(all: [Record], matches: [Rule]) -> Index {
  var fields = Map<Int, FieldIndex>()
  for rule in matches {
    for test in rule.tests {
      if test.check is :same and not fields.has(test.field) {
        fields[test.field] = FieldIndex.new(all, test.field)
      }
    }
  }

  Index { fields }
}

// Returns at least one record of every other entry that matches this one by `rule`. Any of the
// rule's `same` fields would do, so it uses the one that gives the fewest.
pub fn Index.candidates(self, rule: Rule, entry: [Size]) -> List<Size> {
  options = rule.tests.filter_map(test => {
    if test.check is not :same { return none }
    index = @fields[test.field]
    buckets = index.buckets_of(entry)
    some((buckets.sum(bucket => index.buckets[bucket].size), test.field, buckets))
  })

  (_, field, buckets) = options.min_by(option => option.0) else panic("a match has a `same` test")
  index = @fields[field]
  var found = List<Size>()
  for bucket in buckets { found.extend(index.buckets[bucket]) }
  found
}
