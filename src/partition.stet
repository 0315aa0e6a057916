// Which records are together. Only this module can move a record, and it never loses one or puts
// two that a veto covers together, whatever the search for matches asks of it. It also keeps the
// index and the samples up to date. search.stet says how those fit into the search.
import ./conditions { Clash, are_vetoed, is_vetoed }
import ./index { Index, is_union }
import ./records { Record }
import ./rules { Rule }
import ./samples { are_samples, has_vetoed_fields, sample, sampled_fields, samples_are_vetoed }

pub spec fn times_in(entry: [Size], record: Int) -> Int { entry.count(each => each == record) }

// Every one of `count` records is in exactly one of the entries, and they hold nothing else.
pub spec fn holds_each_once(entries: [List<Size>], count: Int) -> Bool {
  (every record in 0..count { entries.sum(entry => times_in(entry, record)) == 1 })
    and every entry in entries {
      every record in entry { record < count }
    }
}

// No veto covers any two of these records.
pub spec fn obeys(vetoes: [Rule], all: [Record], entry: [Size]) -> Bool {
  every left in entry {
    every right in entry {
      left < all.size
        and right < all.size
        and (left == right or not is_vetoed(vetoes, all[left], all[right]))
    }
  }
}

// Each record starts in an entry with its own number. An entry that has joined another is empty.
pub type Partition {
  pub readonly all: [Record],
  pub readonly vetoes: [Rule],
  pub readonly members: List<List<Size>>,
  pub readonly entry_of: List<Size>,  // for looking up a record in `members`
  pub readonly index: Index,
  // the fields in which an entry's samples stand for all its records
  pub readonly sampled: List<Size>,
  pub readonly samples: List<List<Size>>,
}
  claim holds_each_once(@members, @all.size)
  claim every entry in @members { obeys(@vetoes, @all, entry) }
  claim every entry, records in @members {
    every record in records { @entry_of.get(record) == entry }
  }
  claim identical(@index.all, @all) and @index.members == @members
  claim has_vetoed_fields(@sampled, @vetoes) and @samples.size == @members.size
  claim every entry, records in @members { are_samples(@sampled, @all, @samples[entry], records) }

// `compared` has each rule that `matching.is_match` will be asked about, so that the index and the
// samples cover its fields.
pub fn Partition.new(all: [Record], vetoes: [Rule], compared: [Rule]) -> Partition {
  claim identical(result.all, all) and identical(result.vetoes, vetoes)

  var members = List<List<Size>>(), entry_of = List<Size>()
  for record in 0..all.size {
    members.push([record])
    entry_of.push(record)
  }

  index = Index.new(all, members, compared)
  Partition {
    all,
    vetoes,
    members,
    entry_of,
    index,
    sampled: sampled_fields(vetoes, compared),
    samples: members,
  }
}

pub spec fn Partition.has_entry(self, entry: Size) -> Bool {
  entry < @members.size and @members[entry].size > 0
}

// Returns a veto that keeps two entries apart. It only tries their samples, since the search asks
// this of every pair that matches, and asks again in later rounds.
pub fn Partition.clash(self, left: Size, right: Size) -> Clash? {
  claim (result is none) == not are_vetoed(@vetoes, @all, @members[left], @members[right])
  claim result is none or (@has_entry(left) and @has_entry(right))

  ours = @samples[left]
  theirs = @samples[right]
  proof samples_are_vetoed(@vetoes, @sampled, @all, ours, @members[left], @members[right])
  proof samples_are_vetoed(@vetoes, @sampled, @all, theirs, @members[right], ours)
  conditions.find_clash(@vetoes, @all, ours, theirs)
}

// Merges these entries into the first of them. If a veto covers two of their records, it changes
// nothing and returns that veto.
//
// Unlike `clash`, this tries every record. Samples would give the same answer, but this is the
// check that keeps a veto from being broken, and so neither it nor its proof relies on a shortcut.
// The price is that an entry takes time with the square of its size, as README.md warns.
pub fn Partition.join(edit self, entries: [Size]) -> Clash? {
  require entries.size > 0, entries.all(entry => entry < @members.size)
  require every at in 1..entries.size { entries[at - 1] < entries[at] }
  claim if result is not none { identical(self, old self) }

  spec before = @members
  var joined = List<Size>()
  for at, entry in entries {
    invariant obeys(@vetoes, @all, joined) and is_union(joined, before, entries[..at])
    invariant every record in joined { @entry_of.get(record) is some(own) and entries.has(own) }
    invariant every record in 0..@all.size {
      times_in(joined, record) == entries[..at].sum(done => times_in(before[done], record))
    }

    if conditions.find_clash(@vetoes, @all, joined, @members[entry]) is some(clash) { return clash }
    joined.extend(@members[entry])
  }

  for at, entry in entries {
    invariant @members.size == before.size
    invariant every other in 0..before.size {
      @members[other] == if entries[..at].has(other) { [] } else { before[other] }
    }

    invariant every record in 0..@all.size {
      @members.sum(each => times_in(each, record))
          + entries[..at].sum(done => times_in(before[done], record))
        == 1
    }

    @members[entry] = []
  }

  for at, record in joined {
    invariant every done in joined[..at] { @entry_of.get(done) == entries[0] }
    invariant every other: Size {
      joined.has(other) or @entry_of.get(other) == (old @entry_of).get(other)
    }

    @entry_of[record] = entries[0]
  }

  @members[entries[0]] = joined.sorted()
  @index.join(entries, @members)
  for at, entry in entries {
    invariant @samples.size == @members.size and every other, records in @members {
      entries[at..].has(other) or are_samples(@sampled, @all, @samples[other], records)
    }

    @samples[entry] = sample(@sampled, @all, @members[entry])
  }

  none
}

// Returns the records of each entry.
pub fn Partition.entries(self) -> List<List<Size>> {
  claim holds_each_once(result, @all.size)
  claim every entry in result { entry.size > 0 and obeys(@vetoes, @all, entry) }

  @members.filter(entry => entry.size > 0)
}
