// Checks all of a printed report against the generated world that it's about. It's written from
// README.md and NOTES.md, and shares only the report's types with the program.
import ./model { Entry }
import ./report { Fact, Match, Refusal, Report, Side, Supplied, Witness }
import ./worlds { Preference, Rule, Value, World, seen_field, size_field }

data Candidate { row: Size, value: Value, scores: List<Int> }

fn score(world: World, preference: Preference, row: Size, value: Value, votes: Int) -> Int {
  size = model.meanings(world, size_field, [row]).first()
  seen = model.meanings(world, seen_field, [row]).first()
  match preference {
    :from(source) => if world.rows[row].source == source { 1 } else { 0 }
    :latest => seen else -100
    :earliest => -(seen else 100)
    :highest => size else -100
    :lowest => -(size else 100)
    :longest => value.length
    :commonest => votes
  }
}

fn candidates(world: World, field: Size, entry: Entry) -> List<Candidate> {
  var found = List<Candidate>()
  for row in entry {
    for value in world.rows[row].cells[field] {
      if found.any(other => other.row == row and other.value.meaning == value.meaning) { continue }
      found.push(Candidate { row, value, scores: [] })
    }
  }

  // A choice takes the place of all the preferences.
  if model.choices_for(world, field, entry).first() is some(choice) {
    for edit each in found {
      each.scores = [if each.value.meaning == choice.meaning { 1 } else { 0 }]
    }

    return found
  }

  for preference in world.fields[field].preferences {
    before = copy found
    for edit each in found {
      votes = before.count(
        other => other.value.meaning == each.value.meaning and other.scores == each.scores
      )
      each.scores.push(score(world, preference, each.row, each.value, votes))
    }
  }

  found
}

fn supplied(world: World, candidate: Candidate) -> Supplied {
  source = world.sources[world.rows[candidate.row].source].name
  Value { text, written, .. } = candidate.value
  Supplied {
    value: text,
    source,
    record: world.name(candidate.row),
    written: if written == text { none } else { written },
  }
}

// The program narrows the candidates a preference at a time. This compares whole lists of scores.
fn check_field(world: World, field: Size, entry: Entry, printed: report.Field) {
  declared = world.fields[field]
  offered = candidates(world, field, entry)
  best = offered.map(each => each.scores).sorted()[offered.size - 1]
  var winners = List<Supplied>(), shown = Set<Int>()
  for each in offered {
    if each.scores == best and shown.add(each.value.meaning) { winners.push(supplied(world, each)) }
  }

  expect printed.name == declared.name
  if winners.size == 1 or declared.is_list or declared.ends_with_all {
    expect printed.kept == winners and printed.disputed.is_empty()
  } else {
    expect printed.disputed == winners and printed.kept.is_empty()
  }

  // Every other value is shown once, with the preference that put its last record out.
  for loser in printed.overruled {
    wanted = Supplied {
      value: loser.value,
      source: loser.source,
      record: loser.record,
      written: loser.written,
    }

    named = offered.first_where(each => supplied(world, each) == wanted) else panic("it's made up")
    lost_at =
      List.filled_by(best.size, at => named.scores[at] == best[at]).find(false) else panic("it won")
    is_chosen = not model.choices_for(world, field, entry).is_empty()
    expect loser.by
      == if is_chosen { "choose" } else { world.preference_text(declared.preferences[lost_at]) }
    expect not offered.any(
      each => each.value.meaning == named.value.meaning
        and each.scores[..lost_at + 1] == best[..lost_at + 1]
    )
    expect shown.add(named.value.meaning)
  }

  expect shown == Set.of(model.meanings(world, field, entry))
}

fn row_named(world: World, name: Str) -> Size {
  for row in 0..world.rows.size {
    if world.name(row) == name { return row }
  }

  panic("the report names a record that doesn't exist")
}

fn rule_named(rules: [Rule], name: Str) -> Rule {
  rules.first_where(rule => rule.name == name) else panic("there's no such rule")
}

fn check_witness(world: World, test: worlds.Test, witness: Witness, entry: [Size]) -> Size {
  row = row_named(world, witness.record)
  expect entry.has(row)
  var texts = List<Text>(), written = List<Text>(), meanings = Set<Int>()
  if test.word is :together | :apart {
    for at, line in world.rules_text().lines() {
      if line.starts_with(test.word.name) and "{line},".contains(" {witness.record},") {
        texts.push("line {at + 1}")
        written.push("line {at + 1}")
      }
    }
  } else {
    for value in world.rows[row].cells[test.field] {
      if not meanings.add(value.meaning) { continue }
      texts.push(value.text)
      written.push(value.written)
    }
  }

  expect witness.values == texts
  expect witness.written == if written == texts { none } else { some(written) }
  row
}

fn check_evidence(world: World, rule: Rule, evidence: [Fact], left: [Size], right: [Size]) {
  expect evidence.size == rule.tests.size
  for at, test in rule.tests {
    fact = evidence[at]
    is_manual = test.word is :together | :apart
    expect fact.test == if is_manual { "same manual decision" } else { world.test_text(test) }
    ours = check_witness(world, test, fact.left, left)
    theirs = check_witness(world, test, fact.right, right)
    expect model.passes(world, test, [ours], [theirs])
  }
}

fn find_side(world: World, entries: [Entry], side: Side) -> Size {
  row = row_named(world, side.record)
  entries.find_where(entry => entry[0] == row and entry.size == side.size)
    else panic("there was no such entry")
}

// Returns the positions of the two entries that matched.
fn check_match(world: World, entries: [Entry], found: Match) -> (Size, Size) {
  left = find_side(world, entries, found.left)
  right = find_side(world, entries, found.right)
  rule = rule_named(model.all_matches(world), found.rule)
  check_evidence(world, rule, found.evidence, entries[left], entries[right])
  (left, right)
}

// Joins the two lists that hold these items, which mustn't be joined already.
fn join(edit lists: List<List<Size>>, left: Size, right: Size) {
  pair = lists.filter(list => list.has(left) or list.has(right))
  expect pair.size == 2
  lists.retain(list => not pair.has(list))
  lists.push((pair[0] + pair[1]).sorted())
}

fn check_history(world: World, entry: Entry, history: [report.Merge]) {
  expect history.map(step => step.round).is_sorted()
  var parts: List<Entry> = entry.map(row => [row])
  for round in history.chunks_by(step => step.round) {
    before = copy parts
    for step in round {
      (left, right) = check_match(world, before, step.found)
      join(edit parts, before[left][0], before[right][0])
    }
  }

  expect parts == [entry]
}

// The matches connect just the entries that are listed, and the veto covers two of their records.
fn check_refusal(world: World, entries: [Entry], refusal: Refusal) {
  listed = refusal.entries.map(number => Size(number - 1))
  var groups: List<List<Size>> = listed.map(entry => [entry])
  for found in refusal.matches {
    (left, right) = check_match(world, entries, found)
    join(edit groups, left, right)
  }

  expect groups == [listed]
  rows = listed.flat_map(entry => entries[entry])
  ours = row_named(world, refusal.veto.evidence[0].left.record)
  theirs = row_named(world, refusal.veto.evidence[0].right.record)
  expect ours != theirs and rows.has(ours) and rows.has(theirs)
  veto = rule_named(model.all_vetoes(world), refusal.veto.rule)
  check_evidence(world, veto, refusal.veto.evidence, [ours], [theirs])
}

// Returns the strongest match between two vetoed entries, unless a person has settled them.
fn blocked_match(world: World, left: Entry, right: Entry) -> Text? {
  is_settled = model.is_decided(world, :apart, left, right)
    and not model.is_decided(world, :together, left, right)
  matches = model.all_matches(world)
  rule = try matches.first_where(rule => model.applies(world, rule, left, right))
  if model.has_veto(world, left + right) and not is_settled { rule.name } else { none }
}

fn check_refusals(world: World, entries: [Entry], conflicts: [report.Conflict]) {
  var ambiguous = Set<List<Entry>>(), blocked = List<(Text, Int, Int)>()
  for conflict in conflicts {
    match conflict {
      :ambiguous(refusal) => {
        check_refusal(world, entries, refusal)
        expect ambiguous.add(refusal.entries.map(number => entries[number - 1]))
      }
      :blocked(refusal) => {
        check_refusal(world, entries, refusal)
        [left, right] = refusal.entries.map(number => number - 1) else panic("it's a pair")
        expect blocked_match(world, entries[left], entries[right]) == refusal.matches[0].rule
        blocked.push((refusal.matches[0].rule, left, right))
      }
      :disputed(_) => {}
    }
  }

  groups = model.all_matches(world).flat_map(rule => model.linked_groups(world, rule, entries))
  expect ambiguous == Set.of(groups.filter(group => group.size > 1).map(group => group.sorted()))

  // The pairs that are listed under a rule connect all of its blocked pairs, with none to spare.
  var linked = Map.of(
    model.all_matches(world),
    rule => (rule.name, List<List<Size>>.filled_by(entries.size, at => [at])),
  )
  for (rule, left, right) in blocked { join(edit linked[rule], left, right) }
  for right in 0..entries.size {
    for left in 0..right {
      rule = blocked_match(world, entries[left], entries[right]) else continue
      expect linked[rule].any(group => group.has(left) and group.has(right))
    }
  }
}

pub fn check(world: World, whole: Report) {
  expect whole.fields == world.fields[1..].map(field => field.name)
  expect whole.sources == List.filled_by(world.sources.size, at => report.Source {
    name: world.sources[at].name,
    records: world.rows.count(row => row.source == at),
    missing_fields: world.sources[at].missing().map(field => world.fields[field].name),
    unused_columns: if world.sources[at].has_ids { [] } else { ["notes"] },
  })

  entries = model.expected_entries(world)
  expect whole.entries.map(entry => entry.records)
    == entries.map(entry => entry.map(row => world.name(row)))

  var disputes = List<report.Conflict>()
  for at, printed in whole.entries {
    expect printed.number == at + 1
    check_history(world, entries[at], printed.history)
    var shown = 0
    for field in 1..world.fields.size {
      if model.meanings(world, field, entries[at]).is_empty() { continue }
      check_field(world, field, entries[at], printed.fields[shown])
      shown += 1
    }

    expect printed.fields.size == shown
    for field in printed.fields.filter(field => not field.disputed.is_empty()) {
      disputes.push(:disputed(report.Dispute {
        entry: at + 1,
        field: field.name,
        values: field.disputed,
      }))
    }
  }

  // Rounds are numbered from 1, and each uses one match.
  rounds = Set.of(
    whole.entries.flat_map(entry => entry.history.map(step => (step.round, step.found.rule)))
  )
  expect rounds.map(each => each.0).sorted() == List.filled_by(rounds.size, at => at + 1)

  expect whole.conflicts.filter(conflict => conflict is :disputed(_)) == disputes
  check_refusals(world, entries, whole.conflicts)
}
