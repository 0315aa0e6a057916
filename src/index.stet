// Finds the records that share a value with an entry, so that the rest needn't be compared with it.
import ./conditions { cell_of, is_true_of }
import ./records { Record }
import ./rules { Rule, Test }

// A bucket lists the records that have one value in one field.
type FieldIndex { buckets: List<List<Size>>, buckets_of_record: List<List<Size>> }

spec fn share_a_value(left: Record, right: Record, field: Int) -> Bool {
  any ours in cell_of(left, field) {
    any theirs in cell_of(right, field) { ours.key == theirs.key }
  }
}

// Any two records that share a value have a bucket in common.
spec fn FieldIndex.is_complete(self, all: [Record], field: Int) -> Bool {
  @buckets_of_record.size == all.size and every ours in 0..all.size {
    every theirs in 0..all.size {
      if ours != theirs and share_a_value(all[ours], all[theirs], field) {
        any bucket in @buckets_of_record[ours] {
          bucket < @buckets.size and @buckets[bucket].has(theirs)
        }
      }
    }
  }
}

spec fn is_holder(holders: Map<Text, List<Size>>, key: Text, record: Int) -> Bool {
  holders.get(key) is some(bucket) and bucket.has(record)
}

// Returns a bucket for each value that several records have.
fn shared_values(all: [Record], field: Size) -> List<List<Size>> {
  claim every ours in 0..all.size {
    every theirs in 0..all.size {
      if ours != theirs and share_a_value(all[ours], all[theirs], field) {
        any bucket in result { bucket.has(ours) and bucket.has(theirs) }
      }
    }
  }

  var holders = Map<Text, List<Size>>()
  for number, record in all {
    invariant every done in 0..number {
      every value in cell_of(all[done], field) { is_holder(holders, value.key, done) }
    }

    for at, value in record.cells[field] {
      invariant every done in 0..number {
        every each in cell_of(all[done], field) { is_holder(holders, each.key, done) }
      }

      invariant every each in record.cells[field][..at] { is_holder(holders, each.key, number) }

      edit bucket = holders.get_or_insert(value.key, [])
      if bucket.last() != number { bucket.push(number) }
    }
  }

  holders.values().filter(bucket => bucket.size > 1)
}

spec fn are_listed(buckets: [List<Size>], buckets_of_record: [List<Size>]) -> Bool {
  every number, bucket in buckets {
    every record in bucket {
      buckets_of_record.get(record) is some(own) and own.has(number)
    }
  }
}

fn FieldIndex.new(all: [Record], field: Size) -> FieldIndex {
  claim result.is_complete(all, field)

  buckets = shared_values(all, field)
  var buckets_of_record = List.filled(all.size, List<Size>())
  for number, bucket in buckets {
    invariant are_listed(buckets[..number], buckets_of_record)

    for at, record in bucket {
      invariant are_listed(buckets[..number], buckets_of_record)
      invariant every done in bucket[..at] {
        buckets_of_record.get(done) is some(own) and own.has(number)
      }

      buckets_of_record[record].push(number)
    }
  }

  FieldIndex { buckets, buckets_of_record }
}

spec fn FieldIndex.has_buckets_of(self, found: [Size], entry: [Size]) -> Bool {
  every record in entry {
    @buckets_of_record.get(record) is some(own) and every bucket in own { found.has(bucket) }
  }
}

fn FieldIndex.buckets_of(self, entry: [Size]) -> List<Size> {
  claim @has_buckets_of(result, entry)

  var found = List<Size>()
  for record in entry { found.extend(@buckets_of_record[record]) }
  found.sort()
  found.dedup()
  found
}

fn FieldIndex.records_in(self, buckets: [Size]) -> List<Size> {
  claim every bucket in buckets {
    @buckets.get(bucket) is some(holders) and every record in holders { result.has(record) }
  }

  var found = List<Size>()
  for bucket in buckets { found.extend(@buckets[bucket]) }
  found
}

pub type Index { fields: Map<Int, FieldIndex>, pub readonly all: ProofOnly<List<Record>> }
  claim every field, index in @fields { index.is_complete(@all, field) }

// Indexes each field that a match tests with `same`.
pub fn Index.new(all: [Record], matches: [Rule]) -> Index {
  claim identical(result.all, all)

  var fields = Map<Int, FieldIndex>()
  for rule in matches {
    for test in rule.tests {
      if test.check is :same and not fields.has(test.field) {
        fields[test.field] = FieldIndex.new(all, test.field)
      }
    }
  }

  Index { fields, all: proof_only(all) }
}

// Every record that passes the test with some other record of the entry is among those found.
pub spec fn has_all_that_pass(found: [Size], test: Test, all: [Record], entry: [Size]) -> Bool {
  every ours in entry {
    every theirs in 0..all.size {
      if ours < all.size and ours != theirs and is_true_of(test, all[ours], all[theirs]) {
        found.has(theirs)
      }
    }
  }
}

// Returns at least one record of every other entry that matches this one by `rule`. Any of the
// rule's `same` fields would do, so it uses the one that gives the fewest.
pub fn Index.candidates(self, rule: Rule, entry: [Size]) -> List<Size> {
  claim any test in rule.tests { has_all_that_pass(result, test, @all, entry) }

  options = rule.tests.filter_map(test => {
    if test.check is not :same { return none }
    index = @fields[test.field]
    buckets = index.buckets_of(entry)
    some((buckets.sum(bucket => index.buckets[bucket].size), test.field, buckets))
  })

  (_, field, buckets) = options.min_by(option => option.0) else panic("a match has a `same` test")

  found = @fields[field].records_in(buckets)
  prove @fields[field].has_buckets_of(buckets, entry) and @fields[field].is_complete(@all, field)
  prove has_all_that_pass(found, Test { field, check: :same }, @all, entry)
  found
}
