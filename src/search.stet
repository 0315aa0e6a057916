// Finds the groups of entries that a rule's matches connect.
import ./index { Index }
import ./partition { Partition }
import ./conditions
import ./rules { Rule }

// A set of entries that takes no time to clear.
type Marks { stamps: List<Int>, current: Int = 1 }

fn Marks.new(count: Size) -> Marks { Marks { stamps: List.filled(count, 0) } }
fn Marks.clear(edit self) { @current += 1 }
fn Marks.has(self, entry: Size) -> Bool { @stamps[entry] == @current }

// Returns whether the entry is new.
fn Marks.add(edit self, entry: Size) -> Bool { replace(edit @stamps[entry], @current) != @current }

// Two entries that match.
pub data Link { left: Size, right: Size }

// Two or more entries, in ascending order, with just enough links to connect them.
pub data Group { entries: List<Size>, links: List<Link> }

pub type Search { index: Index, queued: Marks, visited: Marks, compared: Marks }

pub fn Search.new(state: Partition, matches: [Rule]) -> Search {
  count = state.all.size
  Search {
    index: Index.new(state.all, matches),
    queued: Marks.new(count),
    visited: Marks.new(count),
    compared: Marks.new(count),
  }
}

// Returns the entries that match this one, apart from those that were already visited.
fn Search.unvisited_matches(edit self, state: Partition, rule: Rule, entry: Size) -> List<Size> {
  @compared.clear()
  var found = List<Size>()
  for record in @index.candidates(rule, state.members[entry]) {
    other = state.entry_of[record]
    if @visited.has(other) or not @compared.add(other) { continue }
    if conditions.is_match(rule, state.all, state.members[entry], state.members[other]) {
      found.push(other)
    }
  }

  found
}

// Returns the groups around the records in `starts`, using only the matches that `accepts` allows.
// It searches beyond a refused match too, since losing a link changes the group on each side.
pub fn Search.groups(
  edit self,
  state: Partition,
  rule: Rule,
  starts: [Size],
  accepts: fn(Link) -> Bool,
) -> List<Group> {
  @queued.clear()
  @visited.clear()
  var queue = Deque<Size>(), groups = List<Group>()
  for record in starts {
    if @queued.add(state.entry_of[record]) { queue.push_back(state.entry_of[record]) }
  }

  while queue.pop_front() is some(start) {
    if not @visited.add(start) { continue }
    var entries: List<Size> = [start], links = List<Link>(), next = 0
    while next < entries.size {
      entry = entries[next]
      next += 1
      for other in @unvisited_matches(state, rule, entry) {
        link = Link { left: min(entry, other), right: max(entry, other) }
        if accepts(link) {
          _ = @visited.add(other)
          entries.push(other)
          links.push(link)
        } else if @queued.add(other) {
          queue.push_back(other)
        }
      }
    }

    if entries.size > 1 { groups.push(Group { entries: entries.sorted(), links }) }
  }

  groups
}
