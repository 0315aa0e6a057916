// Finds the entries that may match one entry by one rule, until the entries next change.
//
// They're the entries in its buckets of one field. If a bucket keeps giving entries that don't
// match, it's split by the rule's other fields. That leaves the rest in the same order, which the
// history and the conflicts depend on. search.stet says how this fits into the search.
import ./index { Index, shared_value_has_bucket }
import ./matching { is_matching_pair, is_ruled_out }
import ./partition { Partition }
import ./rules { Rule }

// A search is wasteful if at least this many of its candidates don't match.
const many_misses = 16

// Splitting a bucket costs about as much as this many wasteful searches of it.
const patience = 4

// An entry that has more combinations than this is compared with all of a bucket.
const max_combinations = 64

// A hash of one of an entry's buckets in each of some fields. Entries that match have one in
// common. A collision only adds a candidate.
type Combination = u64

fn extended(start: Combination, bucket: Size) -> Combination {
  (start +% u64(bucket)) *% 0x9e3779b97f4a7c15
}

fn each_extended(starts: [Combination], buckets: [Size]) -> List<Combination> {
  claim every start in starts {
    every bucket in buckets { result.has(extended(start, bucket)) }
  }

  var longer = List<Combination>()
  for start in starts {
    for bucket in buckets { longer.push(extended(start, bucket)) }
  }

  longer
}

// The entries of one bucket.
type Split {
  ranks: Map<Size, Int> = Map(),  // their order in it
  holders: Map<Combination, List<Size>> = Map(),
  wide: List<Size> = [],  // those that have too many combinations
}

// The combination that two entries have in common, if they share a bucket in each of the fields.
spec fn common(index: Index, fields: [Size], one: Size, other: Size) -> Combination? {
  last = fields.last() else return 0
  extended(
    try common(index, fields[..fields.size - 1], one, other),
    try index.common_bucket(last, one, other),
  )
}

spec fn has_common(found: [Combination], index: Index, fields: [Size], entry: Size) -> Bool {
  every one: Size, other: Size {
    if (entry == one or entry == other) and common(index, fields, one, other) is some(shared) {
      found.has(shared)
    }
  }
}

proof fn have_common(index: Index, fields: [Size], one: Size, other: Size) {
  require every field in fields { index.common_bucket(field, one, other) is not none }
  claim common(index, fields, one, other) is not none

  if fields.size > 0 { have_common(index, fields[..fields.size - 1], one, other) }
}

// Returns none if there are too many.
fn combinations(index: Index, fields: [Size], entry: Size) -> List<Combination>? {
  claim if result is some(own) {
    has_common(own, index, fields, entry) and every field in fields { index.has_field(field) }
  }

  var found: List<Combination> = [0]
  for at, field in fields {
    invariant has_common(found, index, fields[..at], entry)

    buckets = index.buckets_of(field, entry)
    if found.size * buckets.size > max_combinations { return none }
    found = each_extended(found, buckets)
  }

  found
}

// Any entry that has a combination in common with this one can find it.
spec fn Split.lists(self, index: Index, fields: [Size], entry: Size) -> Bool {
  @wide.has(entry) or every one: Size {
    if common(index, fields, one, entry) is some(shared) { @holds(shared, entry) }
  }
}

spec fn Split.holds(self, combination: Combination, entry: Size) -> Bool {
  @holders.get(combination) is some(entries) and entries.has(entry)
}

fn Split.add(edit self, entry: Size, own: [Combination]) {
  claim identical(self, Split { ..old self, holders: @holders })
  claim every combination in own { @holds(combination, entry) }
  claim every combination: Combination, other: Size {
    if (old self).holds(combination, other) { @holds(combination, other) }
  }

  for combination in own { @holders.get_or_insert(combination, []).push(entry) }
}

fn Split.new(index: Index, fields: [Size], entries: [Size]) -> Split {
  claim every entry in entries { result.lists(index, fields, entry) }

  var split = Split {}
  for rank, entry in entries {
    invariant every done in entries[..rank] { split.ranks.has(done) }
    invariant every done, _ in split.ranks { split.lists(index, fields, done) }

    if split.ranks.has(entry) { continue }
    split.ranks[entry] = rank
    if combinations(index, fields, entry) is some(own) {
      split.add(entry, own)
    } else {
      split.wide.push(entry)
    }
  }

  split
}

// Returns the entries that may have one of these combinations, or none if that's no fewer.
fn Split.shortlist(self, wanted: [Combination]) -> List<Size>? {
  claim if result is some(found) {
    (every entry in @wide { found.has(entry) }) and every combination in wanted {
      if @holders.get(combination) is some(entries) {
        every entry in entries { found.has(entry) }
      }
    }
  }

  var found = copy @wide
  for combination in wanted {
    if @holders.get(combination) is some(entries) { found.extend(entries) }
    if found.size >= @ranks.size { return none }
  }

  found.sorted_by(entry => @ranks[entry])
}

// The maps are by a field and one of its buckets.
pub type Sieve {
  pub readonly state: read Partition,
  pub readonly rule: read Rule,
  wasteful_searches: Map<(Size, Size), Int> = Map(),
  splits: Map<(Size, Size), Split> = Map(),
}
  claim every (field, bucket), split in @splits {
    every entry: Size {
      if is_in_bucket(@state, field, bucket, entry) {
        split.lists(@state.index, other_fields(@rule, field), entry)
      }
    }
  }

// One of the bucket's records belongs to this entry.
spec fn is_in_bucket(state: Partition, field: Size, bucket: Size, entry: Size) -> Bool {
  any record in state.index.records(field, bucket) { state.entry_of.get(record) == entry }
}

proof fn matches_share_a_bucket(state: Partition, rule: Rule, field: Size, one: Size, other: Size) {
  require is_matching_pair(state, rule, one, other), state.index.has_field(field)
  require any test in rule.tests { test.check is :same and test.field == field }
  claim state.index.common_bucket(field, one, other) is some(bucket)
    and is_in_bucket(state, field, bucket, other)

  shared_value_has_bucket(state.index, field, one, other)
}

pub spec fn Sieve.is_for(self, state: Partition, rule: Rule) -> Bool {
  identical(@state, state) and identical(@rule, rule)
}

pub fn Sieve.new(state: Partition, rule: Rule) -> Sieve { Sieve { state, rule } }

fn other_fields(rule: Rule, field: Size) -> List<Size> {
  rule.tests.filter(test => test.check is :same and test.field != field).map(test => test.field)
}

fn entries_in(state: Partition, field: Size, bucket: Size) -> List<Size> {
  claim every entry: Size {
    if is_in_bucket(state, field, bucket, entry) { result.has(entry) }
  }

  state.index.records_in(field, bucket).map(record => state.entry_of[record])
}

fn Sieve.shortlist(self, field: Size, bucket: Size, entry: Size) -> List<Size>? {
  claim if result is some(found) {
    every other: Size {
      if is_matching_pair(@state, @rule, entry, other)
          and is_in_bucket(@state, field, bucket, other) {
        found.has(other)
      }
    }
  }

  split = try @splits.get((field, bucket))
  fields = other_fields(@rule, field)
  wanted = try combinations(@state.index, fields, entry)
  prove every other: Size {
    if is_matching_pair(@state, @rule, entry, other) {
      common(@state.index, fields, entry, other) is not none
    }
  } by {
    prove every each in fields { @state.index.common_bucket(each, entry, other) is not none } by {
      matches_share_a_bucket(@state, @rule, each, entry, other)
    }

    have_common(@state.index, fields, entry, other)
  }

  split.shortlist(wanted)
}

// Returns every other entry that matches this one, and some more. Some may be repeated.
pub fn Sieve.candidates(self, entry: Size) -> List<Size> {
  claim every other: Size {
    if is_matching_pair(@state, @rule, entry, other) { result.has(other) }
  }

  if is_ruled_out(@state, @rule, entry) { return [] }
  field = @state.index.narrowest_field(@rule, entry)
  buckets = @state.index.buckets_of(field, entry)
  prove every other: Size {
    if is_matching_pair(@state, @rule, entry, other) {
      any bucket in buckets { is_in_bucket(@state, field, bucket, other) }
    }
  } by {
    matches_share_a_bucket(@state, @rule, field, entry, other)
  }

  var found = List<Size>()
  for at, bucket in buckets {
    invariant every done in buckets[..at] {
      every other: Size {
        if is_matching_pair(@state, @rule, entry, other)
            and is_in_bucket(@state, field, done, other) {
          found.has(other)
        }
      }
    }

    found.append(@shortlist(field, bucket, entry) else entries_in(@state, field, bucket))
  }

  found
}

// Takes note of how many of an entry's candidates didn't match it.
pub fn Sieve.note_misses(edit self, entry: Size, count: Int) {
  claim identical(@state, old @state) and identical(@rule, old @rule)

  if count < many_misses { return }
  field = @state.index.narrowest_field(@rule, entry)
  for bucket in @state.index.buckets_of(field, entry) {
    @wasteful_searches.increment((field, bucket))
    if @wasteful_searches[(field, bucket)] == patience {
      entries = entries_in(@state, field, bucket)
      @splits[(field, bucket)] = Split.new(@state.index, other_fields(@rule, field), entries)
    }
  }
}
