// Merges entries until nothing more joins.
//
// Each round applies one match: the strongest that can merge something. It takes each group of
// entries that the match connects, leaving out the pairs that a veto covers, and merges all of the
// group or none of it. That's why the order of the records makes no difference. search.stet says
// how the groups are found.
import ./conditions { Clash, Pair, are_vetoed, do_match }
import ./matching { is_match, is_matching_pair }
import ./partition { Partition, holds_each_once, obeys }
import ./records { Record }
import ./rules { Rule, Rules, apart_veto, together_match }
import ./search { Link, Search, has_link_to }

// An entry as it was at the time: its first record, and how many it had.
pub data Side { record: Size, size: Size }

// Two entries that match, and the records that passed each of the rule's tests.
pub data Match { rule: Size, left: Side, right: Side, evidence: List<Pair> }

pub data Merge { round: Int, found: Match }

// Two final entries that match, but that a veto keeps apart.
pub data Blocked { found: Match, clash: Clash }

// Matches that are each allowed, but that together would join two records that a veto covers.
pub data Ambiguity { matches: List<Match>, clash: Clash }

pub data Outcome {
  entries: List<List<Size>>,
  history: List<Merge>,
  blocked: List<Blocked>,
  ambiguities: List<Ambiguity>,
}

spec fn mentions(found: Match, entry: [Size]) -> Bool {
  entry.first() == found.left.record or entry.first() == found.right.record
}

spec fn is_blocked(blocked: [Blocked], entry: [Size]) -> Bool {
  any each in blocked { mentions(each.found, entry) }
}

spec fn is_part_of(ambiguity: Ambiguity, entry: [Size]) -> Bool {
  any found in ambiguity.matches { mentions(found, entry) }
}

// If a veto separates two entries, each is listed as blocked, or a person has set them apart.
spec fn is_listed_if_vetoed(
  blocked: [Blocked],
  vetoes: [Rule],
  all: [Record],
  left: [Size],
  right: [Size],
) -> Bool {
  not are_vetoed(vetoes, all, left, right)
    or do_match(apart_veto, all, left, right)
    or (is_blocked(blocked, left) and is_blocked(blocked, right))
}

// If no veto separates two entries, one ambiguity lists them both.
spec fn is_listed_if_allowed(
  ambiguities: [Ambiguity],
  vetoes: [Rule],
  all: [Record],
  left: [Size],
  right: [Size],
) -> Bool {
  are_vetoed(vetoes, all, left, right)
    or any ambiguity in ambiguities { is_part_of(ambiguity, left) and is_part_of(ambiguity, right) }
}

// No two entries match, apart from those that go to a person or that a person has set apart.
pub spec fn leaves_no_match(
  entries: [List<Size>],
  blocked: [Blocked],
  ambiguities: [Ambiguity],
  rules: Rules,
  all: [Record],
) -> Bool {
  opaque

  every rule in rules.matches {
    every left in entries {
      every right in entries {
        if left != right and do_match(rule, all, left, right) {
          is_listed_if_vetoed(blocked, rules.vetoes, all, left, right)
            and is_listed_if_allowed(ambiguities, rules.vetoes, all, left, right)
        }
      }
    }
  }
}

fn side(state: Partition, entry: Size) -> Side {
  Side { record: state.members[entry][0], size: state.members[entry].size }
}

fn describe(state: Partition, rules: Rules, rule: Size, link: Link) -> Match {
  claim state.members.get(link.left) is some(left) and mentions(result, left)
  claim state.members.get(link.right) is some(right) and mentions(result, right)

  Match {
    rule,
    left: side(state, link.left),
    right: side(state, link.right),
    evidence: conditions.evidence(
      rules.matches[rule],
      state.all,
      state.members[link.left],
      state.members[link.right],
    ),
  }
}

spec fn is_refused(state: Partition, link: Link) -> Bool {
  state.members.get(link.left) is some(left)
    and state.members.get(link.right) is some(right)
    and are_vetoed(state.vetoes, state.all, left, right)
}

fn is_allowed(state: Partition, link: Link) -> Bool {
  claim result == not is_refused(state, link)

  state.clash(link.left, link.right) is none
}

// Applies one rule around the records in `starts`, and returns the matches that it merged.
fn apply_rule(
  edit state: Partition,
  edit finder: Search,
  rules: Rules,
  rule: Size,
  starts: [Size],
) -> List<Match> {
  var merged = List<Match>()
  for group in finder.groups(state, rules.matches[rule], starts, link => is_allowed(state, link)) {
    matches = group.links.map(link => describe(state, rules, rule, link))
    if state.join(group.entries) is none { merged.append(matches) }
  }

  merged
}

fn every_record(state: Partition) -> List<Size> {
  claim every entry, records in state.members {
    records.size == 0 or any record in result { state.entry_of.get(record) == entry }
  }

  records = List<Size>.filled_by(state.all.size, record => record)
  prove every entry, members in state.members {
    members.size == 0
      or (records[members[0]] == members[0] and state.entry_of.get(members[0]) == entry)
  }

  records
}

// Returns whether two entries that match by a rule should be listed as blocked under that rule.
fn needs_a_person(state: Partition, rules: Rules, rule: Size, link: Link) -> Bool {
  claim if is_refused(state, link) and not result {
    do_match(apart_veto, state.all, state.members[link.left], state.members[link.right])
      or any stronger in rules.matches.first_items(rule) {
        do_match(stronger, state.all, state.members[link.left], state.members[link.right])
      }
  }

  if is_allowed(state, link) { return false }
  if rules.matches[..rule].any(stronger => is_match(state, stronger, link.left, link.right)) {
    return false  // It's listed under that one.
  }

  // Setting entries apart answers the question, unless someone also put them together.
  not is_match(state, apart_veto, link.left, link.right) or rules.matches[rule] == together_match
}

spec fn lists_blocked(blocked: [Blocked], state: Partition, rule: Rule) -> Bool {
  every one: Size {
    every other: Size {
      if is_matching_pair(state, rule, one, other) {
        is_listed_if_vetoed(
          blocked,
          state.vetoes,
          state.all,
          state.members[one],
          state.members[other],
        )
      }
    }
  }
}

// Among n entries that all match and are all vetoed, this lists n - 1 pairs and not every pair.
fn find_blocked(state: Partition, edit finder: Search, rules: Rules) -> List<Blocked> {
  claim every rule in rules.matches { lists_blocked(result, state, rule) }

  var blocked = List<Blocked>()
  for number, rule in rules.matches {
    invariant every done in rules.matches[..number] { lists_blocked(blocked, state, done) }

    groups = finder.groups(
      state,
      rule,
      every_record(state),
      link => needs_a_person(state, rules, number, link),
    )
    prove every one: Size {
      every other: Size {
        if is_matching_pair(state, rule, one, other) {
          is_listed_if_vetoed(
            blocked,
            state.vetoes,
            state.all,
            state.members[one],
            state.members[other],
          ) or search.are_grouped(groups, one, other)
        }
      }
    }

    spec before = blocked
    links = groups.flat_map(group => group.links)
    for at, link in links {
      invariant before.is_prefix_of(blocked)
      invariant every entry, records in state.members {
        if has_link_to(links[..at], entry) { is_blocked(blocked, records) }
      }

      clash = state.clash(link.left, link.right) else panic("only vetoed links were accepted")
      blocked.push(Blocked { found: describe(state, rules, number, link), clash })
    }
  }

  blocked
}

fn clash_within(state: Partition, entries: [Size]) -> Clash? {
  for at, right in entries {
    for left in entries[..at] {
      if state.clash(left, right) is some(clash) { return clash }
    }
  }

  none
}

spec fn lists_ambiguities(ambiguities: [Ambiguity], state: Partition, rule: Rule) -> Bool {
  every one: Size {
    every other: Size {
      if is_matching_pair(state, rule, one, other) {
        is_listed_if_allowed(
          ambiguities,
          state.vetoes,
          state.all,
          state.members[one],
          state.members[other],
        )
      }
    }
  }
}

spec fn lists_group(ambiguities: [Ambiguity], state: Partition, entries: [Size]) -> Bool {
  any ambiguity in ambiguities {
    every entry in entries {
      state.members.get(entry) is some(records) and is_part_of(ambiguity, records)
    }
  }
}

fn find_ambiguities(state: Partition, edit finder: Search, rules: Rules) -> List<Ambiguity> {
  claim every rule in rules.matches { lists_ambiguities(result, state, rule) }

  var ambiguities = List<Ambiguity>(), listed = Set<List<Size>>()
  for number, rule in rules.matches {
    invariant every done in rules.matches[..number] { lists_ambiguities(ambiguities, state, done) }
    invariant every entries in listed { lists_group(ambiguities, state, entries) }

    groups = finder.groups(state, rule, every_record(state), link => is_allowed(state, link))
    prove every one: Size {
      every other: Size {
        if is_matching_pair(state, rule, one, other) {
          are_vetoed(state.vetoes, state.all, state.members[one], state.members[other])
            or search.are_grouped(groups, one, other)
        }
      }
    }

    for at, group in groups {
      invariant every done in rules.matches[..number] {
        lists_ambiguities(ambiguities, state, done)
      }

      invariant every entries in listed { lists_group(ambiguities, state, entries) }
      invariant every done in groups[..at] { lists_group(ambiguities, state, done.entries) }

      clash =
        clash_within(state, group.entries) else panic("a group without a veto has been merged")
      if not listed.add(group.entries) { continue }
      matches = group.links.map(link => describe(state, rules, number, link))
      ambiguities.push(Ambiguity { matches, clash })
    }
  }

  ambiguities
}

pub fn merge(rules: Rules, all: [Record]) -> Outcome {
  claim holds_each_once(result.entries, all.size)
  claim every entry in result.entries { entry.size > 0 and obeys(rules.vetoes, all, entry) }
  claim leaves_no_match(result.entries, result.blocked, result.ambiguities, rules, all)

  // Nothing merges by `apart_veto`. It's listed with the matches so that its field is indexed, as
  // `needs_a_person` tries it like a match to see whether two entries were set apart.
  var state = Partition.new(all, rules.vetoes, compared: rules.matches + [apart_veto])
  var finder = Search.new(all.size), history = List<Merge>(), round = 0

  // For each rule, a record of each entry that has changed since the rule was last applied.
  var changed = List.filled(rules.matches.size, every_record(state))
  while changed.find_where(starts => not starts.is_empty()) is some(rule) {
    merged = apply_rule(edit state, edit finder, rules, rule, replace(edit changed[rule], []))
    if not merged.is_empty() { round += 1 }
    for found in merged {
      for edit starts in changed { starts.push(found.left.record) }
      history.push(Merge { round, found })
    }
  }

  Outcome {
    entries: state.entries(),
    history,
    blocked: find_blocked(state, edit finder, rules),
    ambiguities: find_ambiguities(state, edit finder, rules),
  }
}
