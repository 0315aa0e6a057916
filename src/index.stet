// Finds the entries that share a value, without going through their records.
import ./conditions { cell_of, is_true_of_any }
import ./records { Record }
import ./rules { Rule, Test }

// A bucket lists the records that have one value in one field. An entry's buckets are those of all
// its records, in ascending order.
type FieldIndex { buckets: List<List<Size>>, buckets_of_entry: List<List<Size>> }

spec fn share_a_value(left: Record, right: Record, field: Int) -> Bool {
  any ours in cell_of(left, field) {
    any theirs in cell_of(right, field) { ours.key == theirs.key }
  }
}

// Two records have a bucket in common just if they share a value.
spec fn are_exact(buckets: [List<Size>], all: [Record], field: Int) -> Bool {
  (every ours in 0..all.size {
    every theirs in 0..all.size {
      if ours != theirs and share_a_value(all[ours], all[theirs], field) {
        any bucket in buckets { bucket.has(ours) and bucket.has(theirs) }
      }
    }
  })
    and every bucket in buckets {
      every ours in bucket {
        every theirs in bucket {
          ours < all.size and theirs < all.size and share_a_value(all[ours], all[theirs], field)
        }
      }
    }
}

spec fn is_in_bucket(buckets: [List<Size>], bucket: Size, entry: [Size]) -> Bool {
  bucket < buckets.size and any record in entry { buckets[bucket].has(record) }
}

spec fn FieldIndex.is_for(self, members: [List<Size>]) -> Bool {
  @buckets_of_entry.size == members.size and every entry, own in @buckets_of_entry {
    own.is_sorted() and every bucket: Size {
      own.has(bucket) == is_in_bucket(@buckets, bucket, members[entry])
    }
  }
}

spec fn is_holder(holders: Map<Text, List<Size>>, key: Text, record: Int) -> Bool {
  holders.get(key) is some(bucket) and bucket.has(record)
}

// Returns a bucket for each value that several records have.
fn shared_values(all: [Record], field: Size) -> List<List<Size>> {
  claim are_exact(result, all, field)

  var holders = Map<Text, List<Size>>()
  for number, record in all {
    invariant every done in 0..number {
      every value in cell_of(all[done], field) { is_holder(holders, value.key, done) }
    }

    for at, value in record.cells[field] {
      invariant every done in 0..number {
        every each in cell_of(all[done], field) { is_holder(holders, each.key, done) }
      }

      invariant every each in record.cells[field][..at] { is_holder(holders, each.key, number) }

      edit bucket = holders.get_or_insert(value.key, [])
      if bucket.last() != number { bucket.push(number) }
    }
  }

  holders.values().filter(bucket => bucket.size > 1)
}

// Each record starts as an entry with its own number.
fn FieldIndex.new(all: [Record], field: Size) -> FieldIndex {
  buckets = shared_values(all, field)
  var buckets_of_entry = List.filled(all.size, List<Size>())
  for number, bucket in buckets {
    for record in bucket { buckets_of_entry[record].push(number) }
  }

  FieldIndex { buckets, buckets_of_entry }
}

fn FieldIndex.join(edit self, entries: [Size]) {
  var joined = List<Size>()
  for entry in entries { joined.append(replace(edit @buckets_of_entry[entry], [])) }
  joined.sort()
  joined.dedup()
  @buckets_of_entry[entries[0]] = joined
}

fn have_one_in_common(left: [Size], right: [Size]) -> Bool {
  proved require left.is_sorted() and right.is_sorted()
  claim result == any each in left { right.has(each) }

  var ours = 0, theirs = 0
  while ours < left.size and theirs < right.size {
    if left[ours] == right[theirs] { return true }
    if left[ours] < right[theirs] { ours += 1 } else { theirs += 1 }
  }

  false
}

pub type Index {
  fields: Map<Int, FieldIndex>,
  pub readonly all: ProofOnly<List<Record>>,
  pub readonly members: ProofOnly<List<List<Size>>>,
}
  claim every field, index in @fields {
    are_exact(index.buckets, @all, field) and index.is_for(@members)
  }

// Indexes each field that one of the rules tests with `same`.
pub fn Index.new(all: [Record], members: [List<Size>], rules: [Rule]) -> Index {
  proved require members.size == all.size and every record, entry in members { entry == [record] }
  claim identical(result.all, all) and result.members == members

  var fields = Map<Int, FieldIndex>()
  for rule in rules {
    for test in rule.tests {
      if test.check is :same and not fields.has(test.field) {
        fields[test.field] = FieldIndex.new(all, test.field)
      }
    }
  }

  Index { fields, all: proof_only(all), members: proof_only(members) }
}

// The first of these entries has taken the records of the rest, and nothing else has changed.
pub spec fn are_joined(before: [List<Size>], after: [List<Size>], entries: [Size]) -> Bool {
  entries.size > 0 and after.size == before.size and every entry, records in after {
    if entry == entries[0] {
      every record: Size {
        records.has(record)
          == any each in entries { each < before.size and before[each].has(record) }
      }
    } else {
      records == if entries.has(entry) { [] } else { before[entry] }
    }
  }
}

// `members` is what the entries have become.
pub fn Index.join(edit self, entries: [Size], members: [List<Size>]) {
  proved require are_joined(@members, members, entries)
  claim identical(@all, old @all) and @members == members

  for _, edit index in @fields { index.join(entries) }
  @members = proof_only(members)
}

pub spec fn Index.are_same_in(self, field: Size, left: Size, right: Size) -> Bool {
  left < @members.size
    and right < @members.size
    and is_true_of_any(Test { field, check: :same }, @all, @members[left], @members[right])
}

// Returns whether two entries have a value in common.
pub fn Index.share_a_value(self, field: Size, left: Size, right: Size) -> Bool {
  claim if result { @are_same_in(field, left, right) }
  claim if @are_same_in(field, left, right) {
    result or any record in @members[left] { @members[right].has(record) }
  }

  index = @fields[field]
  have_one_in_common(index.buckets_of_entry[left], index.buckets_of_entry[right])
}

pub fn Index.buckets_of(self, field: Size, entry: Size) -> [Size] {
  @fields[field].buckets_of_entry[entry]
}

pub fn Index.records_in(self, field: Size, bucket: Size) -> [Size] {
  @fields[field].buckets[bucket]
}

// Returns the field, of those that the rule tests with `same`, in which the entry's buckets hold
// the fewest records.
pub fn Index.narrowest_field(self, rule: Rule, entry: Size) -> Size {
  options = rule.tests.filter_map(test => {
    if test.check is not :same { return none }
    index = @fields[test.field]
    some((index.buckets_of_entry[entry].sum(bucket => index.buckets[bucket].size), test.field))
  })

  (_, field) = options.min_by(option => option.0) else panic("a match has a `same` test")
  field
}
