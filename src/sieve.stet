// Finds the entries that may match one entry by one rule, until the entries next change.
//
// They're the entries in its buckets of one field. If a bucket keeps giving entries that don't
// match, it's split by the rule's other fields. That leaves the rest in the same order, which the
// history and the conflicts depend on.
import ./index { Index }
import ./partition { Partition }
import ./rules { Rule }

// A search is wasteful if at least this many of its candidates don't match.
const many_misses = 16

// Splitting a bucket costs about as much as this many wasteful searches of it.
const patience = 4

// An entry that has more combinations than this is compared with all of a bucket.
const max_combinations = 64

// A hash of one of an entry's buckets in each of some fields. Entries that match have one in
// common. A collision only adds a candidate.
type Combination = u64

fn extended(start: Combination, bucket: Size) -> Combination {
  (start +% u64(bucket)) *% 0x9e3779b97f4a7c15
}

// The entries of one bucket.
type Split {
  ranks: Map<Size, Int> = Map(),  // their order in it
  holders: Map<Combination, List<Size>> = Map(),
  wide: List<Size> = [],  // those that have too many combinations
}

// Returns none if there are too many.
fn combinations(index: Index, fields: [Size], entry: Size) -> List<Combination>? {
  var found: List<Combination> = [0]
  for field in fields {
    buckets = index.buckets_of(field, entry)
    if found.size * buckets.size > max_combinations { return none }
    var longer = List<Combination>()
    for start in found {
      for bucket in buckets { longer.push(extended(start, bucket)) }
    }

    found = longer
  }

  found
}

fn Split.new(index: Index, fields: [Size], entries: [Size]) -> Split {
  var split = Split {}
  for rank, entry in entries {
    if split.ranks.has(entry) { continue }
    split.ranks[entry] = rank
    if combinations(index, fields, entry) is some(own) {
      for combination in own { split.holders.get_or_insert(combination, []).push(entry) }
    } else {
      split.wide.push(entry)
    }
  }

  split
}

// Returns the entries that may have one of these combinations, or none if that's no fewer.
fn Split.shortlist(self, wanted: [Combination]) -> List<Size>? {
  var found = copy @wide
  for combination in wanted {
    if @holders.get(combination) is some(entries) { found.extend(entries) }
    if found.size >= @ranks.size { return none }
  }

  found.sorted_by(entry => @ranks[entry])
}

// The maps are by a field and one of its buckets.
pub type Sieve {
  pub readonly state: read Partition,
  pub readonly rule: read Rule,
  wasteful_searches: Map<(Size, Size), Int> = Map(),
  splits: Map<(Size, Size), Split> = Map(),
}

pub fn Sieve.new(state: Partition, rule: Rule) -> Sieve { Sieve { state, rule } }

fn other_fields(rule: Rule, field: Size) -> List<Size> {
  rule.tests.filter(test => test.check is :same and test.field != field).map(test => test.field)
}

fn entries_in(state: Partition, field: Size, bucket: Size) -> List<Size> {
  state.index.records_in(field, bucket).map(record => state.entry_of[record])
}

fn Sieve.shortlist(self, field: Size, bucket: Size, entry: Size) -> List<Size>? {
  split = try @splits.get((field, bucket))
  split.shortlist(try combinations(@state.index, other_fields(@rule, field), entry))
}

// Returns every other entry that matches this one, and some more. Some may be repeated.
pub fn Sieve.candidates(self, entry: Size) -> List<Size> {
  field = @state.index.narrowest_field(@rule, entry)
  @state.index.buckets_of(field, entry)
    .flat_map(bucket => @shortlist(field, bucket, entry) else entries_in(@state, field, bucket))
}

// Takes note of how many of an entry's candidates didn't match it.
pub fn Sieve.note_misses(edit self, entry: Size, count: Int) {
  if count < many_misses { return }
  field = @state.index.narrowest_field(@rule, entry)
  for bucket in @state.index.buckets_of(field, entry) {
    @wasteful_searches.increment((field, bucket))
    if @wasteful_searches[(field, bucket)] == patience {
      entries = entries_in(@state, field, bucket)
      @splits[(field, bucket)] = Split.new(@state.index, other_fields(@rule, field), entries)
    }
  }
}
