// Finds the groups of entries that a rule's matches connect.
//
// Trying every pair would take too long, so the search is built of these parts, from the bottom up:
// - index.stet has a bucket of records for each shared value, and lists each entry's buckets.
// - samples.stet picks a few of an entry's records to stand for it, in vetoes and in `is` tests.
// - partition.stet holds the entries, and keeps the index and the samples up to date as they join.
// - matching.stet uses those two to decide whether a pair of entries matches.
// - sieve.stet uses the index to list an entry's candidates: all of its matches, and some misses.
// - This module tries each candidate, and follows the matches from entry to entry.
//
// merging.stet then asks the partition to join each group, or lists it as a conflict. Each part is
// proved against the plain definitions in conditions.stet, so no shortcut can lose a match.
import ./matching { is_match, is_matching_pair }
import ./partition { Partition }
import ./rules { Rule }
import ./sieve { Sieve }

// A set of entries that takes no time to clear.
type Marks { stamps: List<Int>, current: Int = 1 }
  claim every stamp in @stamps { stamp <= @current }

spec fn Marks.holds(self, entry: Int) -> Bool { @stamps.get(entry) == @current }

fn Marks.new(count: Size) -> Marks { Marks { stamps: List.filled(count, 0) } }

fn Marks.clear(edit self) {
  claim every entry: Size { not @holds(entry) }

  @current += 1
}

fn Marks.has(self, entry: Size) -> Bool { @stamps[entry] == @current }

// Returns whether the entry is new.
fn Marks.add(edit self, entry: Size) -> Bool {
  claim result == not (old self).holds(entry)
  claim every other: Size { @holds(other) == (other == entry or (old self).holds(other)) }

  replace(edit @stamps[entry], @current) != @current
}

// Two entries that match.
pub data Link { left: Size, right: Size }

// Two or more entries, in ascending order, with just enough links to connect them.
pub data Group { entries: List<Size>, links: List<Link> }

pub type Search { queued: Marks, visited: Marks, compared: Marks }

pub spec fn link_between(one: Size, other: Size) -> Link {
  Link { left: min(one, other), right: max(one, other) }
}

// To a proof, this is none if the call doesn't return, so no claim has to assume that it does.
fn answer(accepts: fn(Link) -> Bool, link: Link) -> Bool? { accepts(link) }

pub spec fn is_linked(
  state: Partition,
  rule: Rule,
  accepts: fn(Link) -> Bool,
  one: Size,
  other: Size,
) -> Bool {
  is_matching_pair(state, rule, one, other) and answer(accepts, link_between(one, other)) != false
}

pub spec fn has_link_to(links: [Link], entry: Size) -> Bool {
  any link in links { link.left == entry or link.right == entry }
}

pub spec fn are_grouped(groups: [Group], one: Size, other: Size) -> Bool {
  any group in groups { group.entries.has(one) and group.entries.has(other) }
}

pub fn Search.new(count: Size) -> Search {
  Search { queued: Marks.new(count), visited: Marks.new(count), compared: Marks.new(count) }
}

// Returns the entries that match this one, apart from those that were already visited.
fn Search.unvisited_matches(edit self, edit sieve: Sieve, entry: Size) -> List<Size> {
  claim sieve.is_for(old sieve.state, old sieve.rule)
  claim identical(self, Search { ..old self, compared: @compared })
  claim every other in result { not @visited.holds(other) }
  claim every other: Size {
    if is_matching_pair(sieve.state, sieve.rule, entry, other) {
      @visited.holds(other) or result.has(other)
    }
  }

  @compared.clear()
  var found = List<Size>(), misses = 0
  candidates = sieve.candidates(entry)

  for at, other in candidates {
    invariant every each: Size {
      if @compared.holds(each) and is_matching_pair(sieve.state, sieve.rule, entry, each) {
        found.has(each)
      }
    }

    invariant every each in candidates[..at] { @visited.holds(each) or @compared.holds(each) }

    if @visited.has(other) or not @compared.add(other) { continue }
    if is_match(sieve.state, sieve.rule, entry, other) { found.push(other) } else { misses += 1 }
  }

  sieve.note_misses(entry, misses)
  found
}

// Each match of this entry is in one of the groups, or was refused.
pub spec fn is_searched(
  state: Partition,
  rule: Rule,
  accepts: fn(Link) -> Bool,
  groups: [Group],
  one: Size,
) -> Bool {
  every other: Size {
    if is_linked(state, rule, accepts, one, other) { are_grouped(groups, one, other) }
  }
}

// Returns the group around an entry that has just been visited, and queues those that it refused.
fn Search.grow(
  edit self,
  edit sieve: Sieve,
  start: Size,
  edit queue: Deque<Size>,
  accepts: fn(Link) -> Bool,
) -> Group {
  proved require @visited.holds(start)
  claim sieve.is_for(old sieve.state, old sieve.rule)
  claim result.entries.has(start)
  claim every each: Size {
    @visited.holds(each) == ((old self).visited.holds(each) or result.entries.has(each))
  }

  claim every each in result.entries { each == start or not (old self).visited.holds(each) }
  claim every each in result.entries { result.entries.size == 1 or has_link_to(result.links, each) }
  claim every one in result.entries {
    every other: Size {
      if is_linked(sieve.state, sieve.rule, accepts, one, other) { @visited.holds(other) }
    }
  }

  claim every each in (old queue).items() { queue.items().has(each) }

  var entries: List<Size> = [start], links = List<Link>(), next = 0
  while next < entries.size {
    invariant every each: Size {
      @visited.holds(each) == ((old self).visited.holds(each) or entries.has(each))
    }

    // Every link from an entry before `next` has been followed.
    invariant every done in 0..next {
      every each: Size {
        if is_linked(sieve.state, sieve.rule, accepts, entries[done], each) { @visited.holds(each) }
      }
    }

    entry = entries[next]
    matches = @unvisited_matches(edit sieve, entry)
    for at, other in matches {
      invariant every each in entries { each == start or not (old self).visited.holds(each) }
      invariant every each in entries { entries.size == 1 or has_link_to(links, each) }

      invariant every each: Size {
        if is_linked(sieve.state, sieve.rule, accepts, entry, each) {
          @visited.holds(each) or matches[at..].has(each)
        }
      }

      invariant every each in (old queue).items() { queue.items().has(each) }

      link = Link { left: min(entry, other), right: max(entry, other) }
      if accepts(link) {
        _ = @visited.add(other)
        entries.push(other)
        links.push(link)
      } else if @queued.add(other) {
        queue.push_back(other)
      }
    }

    next += 1
  }

  Group { entries, links }
}

// Returns the groups around the records in `starts`, using only the matches that `accepts` allows.
// It searches beyond a refused match too, since losing a link changes the group on each side.
pub fn Search.groups(
  edit self,
  state: Partition,
  rule: Rule,
  starts: [Size],
  accepts: fn(Link) -> Bool,
) -> List<Group> {
  claim every group in result {
    every entry in group.entries { has_link_to(group.links, entry) }
  }

  // No match of a starting entry is missed.
  claim every record in starts {
    state.entry_of.get(record) is some(one) and is_searched(state, rule, accepts, result, one)
  }

  @queued.clear()
  @visited.clear()
  var queue = Deque<Size>(), groups = List<Group>(), sieve = Sieve(state, rule)
  for at, record in starts {
    invariant every each: Size {
      if @queued.holds(each) { queue.items().has(each) }
    }

    invariant every done in starts[..at] {
      state.entry_of.get(done) is some(each) and queue.items().has(each)
    }

    if @queued.add(state.entry_of[record]) { queue.push_back(state.entry_of[record]) }
  }

  while queue.pop_front() is some(start) {
    invariant every record in starts {
      state.entry_of.get(record) is some(each) and (@visited.holds(each) or queue.items().has(each))
    }

    // No link leads out of the visited entries, so a new group can't touch an earlier one.
    invariant every one: Size {
      every other: Size {
        if @visited.holds(one) and is_linked(state, rule, accepts, one, other) {
          @visited.holds(other) and are_grouped(groups, one, other)
        }
      }
    }

    if not @visited.add(start) { continue }
    var group = @grow(edit sieve, start, edit queue, accepts)
    prove every one in group.entries {
      every other: Size {
        if is_linked(state, rule, accepts, one, other) {
          is_linked(state, rule, accepts, other, one) and group.entries.has(other)
        }
      }
    }

    if group.entries.size > 1 {
      group.entries.sort()
      groups.push(group)
    }
  }

  groups
}
