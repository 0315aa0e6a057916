// Finds the entries that share a value, without going through their records. search.stet says
// how this fits into the search.
import ./conditions { cell_of, is_true_of_any }
import ./records { Record }
import ./rules { Rule, Test }

// A bucket lists the records that have one value in one field. An entry's buckets are those of all
// its records, in ascending order.
type FieldIndex { buckets: List<List<Size>>, buckets_of_entry: List<List<Size>> }

spec fn share_a_value(left: Record, right: Record, field: Int) -> Bool {
  any ours in cell_of(left, field) {
    any theirs in cell_of(right, field) { ours.key == theirs.key }
  }
}

// Any two records that share a value have a bucket in common.
spec fn are_complete(buckets: [List<Size>], all: [Record], field: Int) -> Bool {
  every ours: Size, theirs: Size {
    if ours < all.size
        and theirs < all.size
        and ours != theirs
        and share_a_value(all[ours], all[theirs], field) {
      any bucket in buckets { bucket.has(ours) and bucket.has(theirs) }
    }
  }
}

// Any two records in a bucket share a value.
spec fn are_sound(buckets: [List<Size>], all: [Record], field: Int) -> Bool {
  every bucket in buckets {
    every ours in bucket {
      every theirs in bucket {
        ours < all.size and theirs < all.size and share_a_value(all[ours], all[theirs], field)
      }
    }
  }
}

// The bucket lists one of these records.
spec fn bucket_has_any(buckets: [List<Size>], bucket: Size, records: [Size]) -> Bool {
  bucket < buckets.size and any record in records { buckets[bucket].has(record) }
}

spec fn FieldIndex.has_buckets_of(self, entry: Int, records: [Size]) -> Bool {
  @buckets_of_entry.get(entry) is some(own)
    and own.is_sorted()
    and every bucket: Size { own.has(bucket) == bucket_has_any(@buckets, bucket, records) }
}

spec fn FieldIndex.is_for(self, all: [Record], field: Int, members: [List<Size>]) -> Bool {
  are_complete(@buckets, all, field)
    and are_sound(@buckets, all, field)
    and @buckets_of_entry.size == members.size
    and every entry, records in members { @has_buckets_of(entry, records) }
}

spec fn is_holder(holders: Map<Text, List<Size>>, key: Text, record: Int) -> Bool {
  holders.get(key) is some(bucket) and bucket.has(record)
}

spec fn has_only_holders(holders: Map<Text, List<Size>>, all: [Record], field: Int) -> Bool {
  every key, bucket in holders {
    every record in bucket {
      record < all.size and any value in cell_of(all[record], field) { value.key == key }
    }
  }
}

// Returns a bucket for each value that several records have.
fn shared_values(all: [Record], field: Size) -> List<List<Size>> {
  claim are_complete(result, all, field) and are_sound(result, all, field)

  var holders = Map<Text, List<Size>>()
  for number, record in all {
    invariant has_only_holders(holders, all, field)
    invariant every done in 0..number {
      every value in cell_of(all[done], field) { is_holder(holders, value.key, done) }
    }

    for at, value in record.cells[field] {
      invariant has_only_holders(holders, all, field)
      invariant every done in 0..number {
        every each in cell_of(all[done], field) { is_holder(holders, each.key, done) }
      }

      invariant every each in record.cells[field][..at] { is_holder(holders, each.key, number) }

      edit bucket = holders.get_or_insert(value.key, [])
      if bucket.last() != number { bucket.push(number) }
    }
  }

  holders.values().filter(bucket => bucket.size > 1)
}

// Each record lists the first `count` buckets that it's in, and the next one if it's among `done`.
spec fn are_listed(buckets: [List<Size>], count: Int, done: [Size], listed: [List<Size>]) -> Bool {
  every record: Size {
    if listed.get(record) is some(own) {
      own.is_sorted() and every bucket: Size {
        own.has(bucket)
          == if bucket == count {
            done.has(record)
          } else {
            bucket < count and bucket_has_any(buckets, bucket, [record])
          }
      }
    }
  }
}

// Each record starts as an entry with its own number.
fn FieldIndex.new(all: [Record], field: Size) -> FieldIndex {
  claim are_complete(result.buckets, all, field) and are_sound(result.buckets, all, field)
  claim result.buckets_of_entry.size == all.size
  claim every record: Size {
    record >= all.size or result.has_buckets_of(record, [record])
  }

  buckets = shared_values(all, field)
  var buckets_of_entry = List.filled(all.size, List<Size>())
  for number, bucket in buckets {
    invariant are_listed(buckets, number, [], buckets_of_entry)

    for at, record in bucket {
      invariant are_listed(buckets, number, bucket[..at], buckets_of_entry)

      buckets_of_entry[record].push(number)
    }
  }

  FieldIndex { buckets, buckets_of_entry }
}

pub spec fn is_union(joined: [Size], lists: [List<Size>], entries: [Size]) -> Bool {
  every item: Size {
    joined.has(item) == any entry in entries { entry < lists.size and lists[entry].has(item) }
  }
}

// The first of these entries has taken all that the rest had, and nothing else has changed.
pub spec fn are_joined(before: [List<Size>], after: [List<Size>], entries: [Size]) -> Bool {
  entries.size > 0
    and entries[0] < after.size
    and after.size == before.size
    and is_union(after[entries[0]], before, entries)
    and every entry, items in after {
      entry == entries[0] or items == if entries.has(entry) { [] } else { before[entry] }
    }
}

fn FieldIndex.join(edit self, entries: [Size]) {
  claim @buckets == old @buckets
  claim are_joined(old @buckets_of_entry, @buckets_of_entry, entries)
  claim @buckets_of_entry[entries[0]].is_sorted()

  var joined = List<Size>()
  for at, entry in entries {
    invariant is_union(joined, @buckets_of_entry, entries[..at])

    joined.extend(@buckets_of_entry[entry])
  }

  for at, entry in entries {
    invariant @buckets_of_entry.size == (old @buckets_of_entry).size
    invariant every other, own in @buckets_of_entry {
      own == if entries[..at].has(other) { [] } else { (old @buckets_of_entry)[other] }
    }

    @buckets_of_entry[entry] = []
  }

  joined.sort()
  joined.dedup()
  @buckets_of_entry[entries[0]] = joined
}

proof fn join_keeps_buckets(
  was: FieldIndex,
  now: FieldIndex,
  before: [List<Size>],
  after: [List<Size>],
  entries: [Size],
) {
  require are_joined(before, after, entries),
    are_joined(was.buckets_of_entry, now.buckets_of_entry, entries)
  require now.buckets == was.buckets, now.buckets_of_entry[entries[0]].is_sorted()
  require was.buckets_of_entry.size == before.size,
    every entry, records in before { was.has_buckets_of(entry, records) }
  claim every entry, records in after { now.has_buckets_of(entry, records) }
}

fn have_one_in_common(left: [Size], right: [Size]) -> Bool {
  proved require left.is_sorted() and right.is_sorted()
  claim result == any each in left { right.has(each) }

  var ours = 0, theirs = 0
  while ours < left.size and theirs < right.size {
    if left[ours] == right[theirs] { return true }
    if left[ours] < right[theirs] { ours += 1 } else { theirs += 1 }
  }

  false
}

pub type Index {
  fields: Map<Int, FieldIndex>,
  pub readonly all: ProofOnly<List<Record>>,
  pub readonly members: ProofOnly<List<List<Size>>>,
}
  claim every field, index in @fields { index.is_for(@all, field, @members) }

// Indexes each field that one of the rules tests with `same`.
pub fn Index.new(all: [Record], members: [List<Size>], rules: [Rule]) -> Index {
  proved require members.size == all.size and every record, entry in members { entry == [record] }
  claim identical(result.all, all) and result.members == members

  var fields = Map<Int, FieldIndex>()
  for rule in rules {
    for test in rule.tests {
      if test.check is :same and not fields.has(test.field) {
        fields[test.field] = FieldIndex.new(all, test.field)
      }
    }
  }

  Index { fields, all: proof_only(all), members: proof_only(members) }
}

// `members` is what the entries have become.
pub fn Index.join(edit self, entries: [Size], members: [List<Size>]) {
  proved require are_joined(@members, members, entries)
  claim identical(@all, old @all) and @members == members

  for field, edit index in @fields {
    spec was = index
    index.join(entries)
    proof join_keeps_buckets(was, index, @members, members, entries)
    prove index.is_for(@all, field, members)
  }

  @members = proof_only(members)
}

pub spec fn Index.buckets(self, field: Int, entry: Int) -> [Size] {
  index = @fields.get(field) else return []
  index.buckets_of_entry.get(entry) else []
}

pub spec fn Index.records(self, field: Int, bucket: Int) -> [Size] {
  index = @fields.get(field) else return []
  index.buckets.get(bucket) else []
}

pub spec fn Index.has_field(self, field: Int) -> Bool { @fields.has(field) }

pub spec fn Index.common_bucket(self, field: Int, left: Int, right: Int) -> Size? {
  @buckets(field, left).first_where(bucket => @buckets(field, right).has(bucket))
}

pub spec fn Index.are_same_in(self, field: Size, left: Size, right: Size) -> Bool {
  left < @members.size
    and right < @members.size
    and is_true_of_any(Test { field, check: :same }, @all, @members[left], @members[right])
}

// Two entries that share a value have a bucket in common, which has a record of each.
pub proof fn shared_value_has_bucket(index: Index, field: Size, left: Size, right: Size) {
  require index.has_field(field), index.are_same_in(field, left, right)
  require every record in index.members[left] { not index.members[right].has(record) }
  claim index.common_bucket(field, left, right) is some(bucket)
    and any record in index.members[right] { index.records(field, bucket).has(record) }
}

// Returns whether two entries have a value in common.
pub fn Index.share_a_value(self, field: Size, left: Size, right: Size) -> Bool {
  claim @has_field(field) and result == (@common_bucket(field, left, right) is not none)
  claim if result { @are_same_in(field, left, right) }

  index = @fields[field]
  have_one_in_common(index.buckets_of_entry[left], index.buckets_of_entry[right])
}

pub fn Index.buckets_of(self, field: Size, entry: Size) -> [Size] {
  claim @has_field(field) and result == @buckets(field, entry)

  @fields[field].buckets_of_entry[entry]
}

pub fn Index.records_in(self, field: Size, bucket: Size) -> [Size] {
  claim result == @records(field, bucket)

  @fields[field].buckets[bucket]
}

// Returns the field, of those that the rule tests with `same`, in which the entry's buckets hold
// the fewest records.
pub fn Index.narrowest_field(self, rule: Rule, entry: Size) -> Size {
  claim any test in rule.tests { test.check is :same and test.field == result }

  options = rule.tests.filter_map(test => {
    if test.check is not :same { return none }
    index = @fields[test.field]
    some((index.buckets_of_entry[entry].sum(bucket => index.buckets[bucket].size), test.field))
  })

  (_, field) = options.min_by(option => option.0) else panic("a match has a `same` test")
  field
}
