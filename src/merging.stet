// Merges entries until nothing more joins.
//
// Each round applies one match: the strongest that can merge something. It takes each group of
// entries that the match connects, leaving out the pairs that a veto covers, and merges all of the
// group or none of it. That's why the order of the records makes no difference.
import ./conditions { Clash, Pair }
import ./partition { Partition, holds_each_once, obeys }
import ./records { Record }
import ./rules { Rules, apart_veto, together_match }
import ./search { Link, Search }

// An entry as it was at the time: its first record, and how many it had.
pub data Side { record: Size, size: Size }

// Two entries that match, and the records that passed each of the rule's tests.
pub data Match { rule: Size, left: Side, right: Side, evidence: List<Pair> }

pub data Merge { round: Int, found: Match }

// Two final entries that match, but that a veto keeps apart.
pub data Blocked { found: Match, clash: Clash }

// Matches that are each allowed, but that together would join two records that a veto covers.
pub data Ambiguity { matches: List<Match>, clash: Clash }

pub data Outcome {
  entries: List<List<Size>>,
  history: List<Merge>,
  blocked: List<Blocked>,
  ambiguities: List<Ambiguity>,
}

fn side(state: Partition, entry: Size) -> Side {
  Side { record: state.members[entry][0], size: state.members[entry].size }
}

fn describe(state: Partition, rules: Rules, rule: Size, link: Link) -> Match {
  Match {
    rule,
    left: side(state, link.left),
    right: side(state, link.right),
    evidence: conditions.evidence(
      rules.matches[rule],
      state.all,
      state.members[link.left],
      state.members[link.right],
    ),
  }
}

fn is_allowed(state: Partition, link: Link) -> Bool { state.clash(link.left, link.right) is none }

// Applies one rule around the records in `starts`, and returns the matches that it merged.
fn apply_rule(
  edit state: Partition,
  edit finder: Search,
  rules: Rules,
  rule: Size,
  starts: [Size],
) -> List<Match> {
  proved require finder.is_for(state)
  claim finder.is_for(state)

  var merged = List<Match>()
  for group in finder.groups(state, rules.matches[rule], starts, link => is_allowed(state, link)) {
    matches = group.links.map(link => describe(state, rules, rule, link))
    if state.join(group.entries) is none { merged.append(matches) }
  }

  merged
}

fn every_record(state: Partition) -> List<Size> { List.filled_by(state.all.size, record => record) }

// Returns whether two entries that match by a rule should be listed as blocked under that rule.
fn needs_a_person(state: Partition, rules: Rules, rule: Size, link: Link) -> Bool {
  if is_allowed(state, link) { return false }
  left = state.members[link.left]
  right = state.members[link.right]
  if rules.matches[..rule].any(stronger => conditions.is_match(stronger, state.all, left, right)) {
    return false  // It's listed under that one.
  }

  // Setting entries apart answers the question, unless someone also put them together.
  not conditions.is_match(apart_veto, state.all, left, right)
    or rules.matches[rule] == together_match
}

// Among n entries that all match and are all vetoed, this lists n - 1 pairs and not every pair.
fn find_blocked(state: Partition, edit finder: Search, rules: Rules) -> List<Blocked> {
  proved require finder.is_for(state)
  claim finder.is_for(state)

  var blocked = List<Blocked>()
  for number, rule in rules.matches {
    groups = finder.groups(
      state,
      rule,
      every_record(state),
      link => needs_a_person(state, rules, number, link),
    )
    for link in groups.flat_map(group => group.links) {
      clash = state.clash(link.left, link.right) else panic("only vetoed links were accepted")
      blocked.push(Blocked { found: describe(state, rules, number, link), clash })
    }
  }

  blocked
}

fn clash_within(state: Partition, entries: [Size]) -> Clash? {
  for at, right in entries {
    for left in entries[..at] {
      if state.clash(left, right) is some(clash) { return clash }
    }
  }

  none
}

fn find_ambiguities(state: Partition, edit finder: Search, rules: Rules) -> List<Ambiguity> {
  proved require finder.is_for(state)

  var ambiguities = List<Ambiguity>(), listed = Set<List<Size>>()
  for number, rule in rules.matches {
    for group in finder.groups(state, rule, every_record(state), link => is_allowed(state, link)) {
      clash =
        clash_within(state, group.entries) else panic("a group without a veto has been merged")
      if not listed.add(group.entries) { continue }
      matches = group.links.map(link => describe(state, rules, number, link))
      ambiguities.push(Ambiguity { matches, clash })
    }
  }

  ambiguities
}

pub fn merge(rules: Rules, all: [Record]) -> Outcome {
  claim holds_each_once(result.entries, all.size)
  claim every entry in result.entries { entry.size > 0 and obeys(rules.vetoes, all, entry) }

  var state = Partition.new(all, rules.vetoes), finder = Search.new(state, rules.matches)
  var history = List<Merge>(), round = 0

  // For each rule, a record of each entry that has changed since the rule was last applied.
  var changed = List.filled(rules.matches.size, every_record(state))
  while changed.find_where(starts => not starts.is_empty()) is some(rule) {
    merged = apply_rule(edit state, edit finder, rules, rule, replace(edit changed[rule], []))
    if not merged.is_empty() { round += 1 }
    for found in merged {
      for edit starts in changed { starts.push(found.left.record) }
      history.push(Merge { round, found })
    }
  }

  Outcome {
    entries: state.entries(),
    history,
    blocked: find_blocked(state, edit finder, rules),
    ambiguities: find_ambiguities(state, edit finder, rules),
  }
}
