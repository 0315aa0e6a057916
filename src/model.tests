// Compares merging with a slow model, on generated rules and records. The model is written from
// README.md, and shares no code with the program.
import ./helpers
import ./merging { Outcome }
import ./worlds { Choice, Decision, Rule, Test, Word, World, for_worlds, shuffled_range }

pub type Entry = List<Size>

fn run(world: World) -> Outcome {
  (parsed, all, _) = helpers.load_world(world)
  merging.merge(parsed, all)
}

fn rule_for(world: World, word: Word) -> List<Rule> {
  if not world.decisions.any(decision => decision.word == word) { return [] }
  [Rule { name: word.name, tests: [Test { word }] }]
}

// `together` acts as the strongest match, and `apart` as one more veto.
pub fn all_matches(world: World) -> List<Rule> { rule_for(world, :together) + world.matches }
pub fn all_vetoes(world: World) -> List<Rule> { world.vetoes + rule_for(world, :apart) }

pub fn is_decided(world: World, word: Word, left: [Size], right: [Size]) -> Bool {
  world.decisions.any(
    decision => decision.word == word
      and left.any(row => decision.rows.has(row))
      and right.any(row => decision.rows.has(row))
  )
}

pub fn meanings(world: World, field: Int, entry: [Size]) -> List<Int> {
  entry.flat_map(row => world.rows[row].cells[field].map(value => value.meaning))
}

// Tests the pooled values of two entries.
pub fn passes(world: World, test: Test, left: [Size], right: [Size]) -> Bool {
  ours = meanings(world, test.field, left)
  theirs = meanings(world, test.field, right)
  overlap = ours.any(meaning => theirs.has(meaning))
  match test.word {
    :same => overlap
    :different => ours.size > 0 and theirs.size > 0 and not overlap
    :both => ours.has(test.value) and theirs.has(test.value)
    :either => ours.has(test.value) or theirs.has(test.value)
    :together | :apart => is_decided(world, test.word, left, right)
  }
}

pub fn applies(world: World, rule: Rule, left: [Size], right: [Size]) -> Bool {
  rule.tests.all(test => passes(world, test, left, right))
}

pub fn has_veto(world: World, entry: [Size]) -> Bool {
  vetoes = all_vetoes(world)
  entry.any(a => entry.any(b => a != b and vetoes.any(veto => applies(world, veto, [a], [b]))))
}

fn is_linked(world: World, rule: Rule, left: Entry, right: Entry) -> Bool {
  applies(world, rule, left, right) and not has_veto(world, left + right)
}

pub fn linked_groups(world: World, rule: Rule, entries: [Entry]) -> List<List<Entry>> {
  var groups = List<List<Entry>>()
  for entry in entries {
    near = groups.filter(group => group.any(other => is_linked(world, rule, entry, other)))
    groups.retain(group => not near.has(group))
    groups.push(near.flat_map(group => group) + [entry])
  }

  groups
}

// Returns the entries after one round, or none if no rule can merge anything.
fn after_round(world: World, entries: [Entry]) -> List<Entry>? {
  for rule in all_matches(world) {
    next = linked_groups(world, rule, entries).flat_map(group => {
      joined = group.flat_map(entry => entry).sorted()
      if has_veto(world, joined) { group } else { [joined] }
    })

    if next.size < entries.size { return next.sorted() }
  }

  none
}

pub fn expected_entries(world: World) -> List<Entry> {
  var entries = List<Entry>.filled_by(world.rows.size, row => [row])
  while after_round(world, entries) is some(next) { entries = next }
  entries
}

pub fn choices_for(world: World, field: Size, entry: Entry) -> List<Choice> {
  world.choices.filter(choice => choice.field == field and entry.has(choice.row))
}

// A choice that can't be used, and the line of an earlier one if that's why.
pub data Mistake { line: Int, earlier: Int? = none }

pub fn mistaken_choices(world: World) -> List<Mistake> {
  var mistakes = List<Mistake>(), written = List<(Int, Choice)>()
  entries = expected_entries(world)
  for at, text in world.rules_text().lines() {
    choice = world.choices.first_where(each => world.choice_text(each) == text) else continue
    entry = entries.first_where(each => each.has(choice.row)) else panic("each row has an entry")
    declared = world.fields[choice.field]
    if declared.is_list
        or declared.ends_with_all
        or not world.sources[world.rows[choice.row].source].has_ids
        or not meanings(world, choice.field, entry).has(choice.meaning) {
      mistakes.push(Mistake { line: at + 1 })
    }

    for (earlier, other) in written {
      if choices_for(world, choice.field, entry).has(other) and other.meaning != choice.meaning {
        mistakes.push(Mistake { line: at + 1, earlier })
      }
    }

    written.push((at + 1, choice))
  }

  mistakes
}

test "the entries are the model's" (seed: u64) {
  for_worlds(seed, (world, _) => { expect run(world).entries == expected_entries(world) })
}

test "the order of the rows makes no difference" (seed: u64) {
  for_worlds(seed, (world, rng) => {
    order = shuffled_range(edit rng, 0, world.rows.size).sorted_by(row => world.rows[row].source)
    decisions = world.decisions.reversed().map(decision => Decision {
      ..decision,
      rows: decision.rows.filter_map(row => order.find(row)),
    })

    shuffled = World { ..world, rows: order.map(row => world.rows[row]), decisions }
    entries = run(shuffled).entries.map(entry => entry.map(row => order[row]).sorted())
    expect entries.sorted() == run(world).entries
  })
}

test "replaying the history gives the entries, and all of its evidence is true" (seed: u64) {
  for_worlds(seed, (world, _) => {
    outcome = run(world)
    var entries = List<Entry>.filled_by(world.rows.size, row => [row])
    for round in outcome.history.chunks_by(step => step.round) {
      before = copy entries
      for step in round {
        left = before[step.found.left.record]
        right = before[step.found.right.record]
        expect (left.size, right.size) == (step.found.left.size, step.found.right.size)
        for at, test in all_matches(world)[step.found.rule].tests {
          pair = step.found.evidence[at]
          expect left.has(pair.left) and right.has(pair.right)
          expect passes(world, test, [pair.left], [pair.right])
        }

        expect not entries[left[0]].has(right[0])
        joined = (entries[left[0]] + entries[right[0]]).sorted()
        for row in joined { entries[row] = joined }
      }
    }

    expect Set.of(entries) == Set.of(outcome.entries)
  })
}

test "entries that still match are linked by the conflicts, whose vetoes are true" (seed: u64) {
  for_worlds(seed, (world, _) => {
    outcome = run(world)
    var linked = List<Size>.filled_by(world.rows.size, row => row)
    listed = outcome.blocked.map(blocked => blocked.found)
      + outcome.ambiguities.flat_map(each => each.matches)
    for found in listed {
      (from, to) = (linked[found.left.record], linked[found.right.record])
      for edit label in linked {
        if label == from { label = to }
      }
    }

    for left in outcome.entries {
      for right in outcome.entries {
        is_settled =
          is_decided(world, :apart, left, right) and not is_decided(world, :together, left, right)
        if not is_settled and all_matches(world).any(rule => applies(world, rule, left, right)) {
          expect linked[left[0]] == linked[right[0]]
        }
      }
    }

    for clash in outcome.blocked.map(blocked => blocked.clash)
        + outcome.ambiguities.map(each => each.clash) {
      expect applies(world, all_vetoes(world)[clash.veto], [clash.pair.left], [clash.pair.right])
    }
  })
}
