// Compares merging with a slow model, on generated rules and records. The model is written from
// README.md, and shares no code with the program.
import ./helpers
import ./merging { Outcome }
import ./worlds { Decision, Rule, Test, Word, World, for_worlds, shuffled_range }

type Entry = List<Size>

fn World.run(self) -> Outcome {
  files = List.filled_by(@sources.size, source => @file_text(source))
  (parsed, all) = helpers.load(@rules_text(), files.map(file => file[..]))
  merging.merge(parsed, all)
}

fn World.rule_for(self, word: Word) -> List<Rule> {
  if not @decisions.any(decision => decision.word == word) { return [] }
  [Rule { name: word.name, tests: [Test { word }] }]
}

// `together` acts as the strongest match, and `apart` as one more veto.
fn World.all_matches(self) -> List<Rule> { @rule_for(:together) + @matches }
fn World.all_vetoes(self) -> List<Rule> { @vetoes + @rule_for(:apart) }

fn World.is_decided(self, word: Word, left: [Size], right: [Size]) -> Bool {
  @decisions.any(
    decision => decision.word == word
      and left.any(row => decision.rows.has(row))
      and right.any(row => decision.rows.has(row))
  )
}

fn World.meanings(self, field: Int, entry: [Size]) -> List<Int> {
  entry.flat_map(row => @rows[row].cells[field].map(value => value.meaning))
}

// Tests the pooled values of two entries.
fn World.passes(self, test: Test, left: [Size], right: [Size]) -> Bool {
  ours = @meanings(test.field, left)
  theirs = @meanings(test.field, right)
  overlap = ours.any(meaning => theirs.has(meaning))
  match test.word {
    :same => overlap
    :different => ours.size > 0 and theirs.size > 0 and not overlap
    :both => ours.has(test.value) and theirs.has(test.value)
    :either => ours.has(test.value) or theirs.has(test.value)
    :together | :apart => @is_decided(test.word, left, right)
  }
}

fn World.applies(self, rule: Rule, left: [Size], right: [Size]) -> Bool {
  rule.tests.all(test => @passes(test, left, right))
}

fn World.has_veto(self, entry: [Size]) -> Bool {
  vetoes = @all_vetoes()
  entry.any(a => entry.any(b => a != b and vetoes.any(veto => @applies(veto, [a], [b]))))
}

fn World.is_linked(self, rule: Rule, left: Entry, right: Entry) -> Bool {
  @applies(rule, left, right) and not @has_veto(left + right)
}

fn World.groups(self, rule: Rule, entries: [Entry]) -> List<List<Entry>> {
  var groups = List<List<Entry>>()
  for entry in entries {
    near = groups.filter(group => group.any(other => @is_linked(rule, entry, other)))
    groups.retain(group => not near.has(group))
    groups.push(near.flat_map(group => group) + [entry])
  }

  groups
}

// Returns the entries after one round, or none if no rule can merge anything.
fn World.after_round(self, entries: [Entry]) -> List<Entry>? {
  for rule in @all_matches() {
    next = @groups(rule, entries).flat_map(group => {
      joined = group.flat_map(entry => entry).sorted()
      if @has_veto(joined) { group } else { [joined] }
    })

    if next.size < entries.size { return next.sorted() }
  }

  none
}

fn World.expected_entries(self) -> List<Entry> {
  var entries = List<Entry>.filled_by(@rows.size, row => [row])
  while @after_round(entries) is some(next) { entries = next }
  entries
}

test "the entries are the model's" (seed: u64) {
  for_worlds(seed, (world, _) => { expect world.run().entries == world.expected_entries() })
}

test "the order of the rows makes no difference" (seed: u64) {
  for_worlds(seed, (world, rng) => {
    order = shuffled_range(edit rng, 0, world.rows.size).sorted_by(row => world.rows[row].source)
    decisions = world.decisions.reversed().map(decision => Decision {
      ..decision,
      rows: decision.rows.filter_map(row => order.find(row)),
    })

    shuffled = World { ..world, rows: order.map(row => world.rows[row]), decisions }
    entries = shuffled.run().entries.map(entry => entry.map(row => order[row]).sorted())
    expect entries.sorted() == world.run().entries
  })
}

test "replaying the history gives the entries, and all of its evidence is true" (seed: u64) {
  for_worlds(seed, (world, _) => {
    outcome = world.run()
    var entries = List<Entry>.filled_by(world.rows.size, row => [row])
    for round in outcome.history.chunks_by(step => step.round) {
      before = copy entries
      for step in round {
        left = before[step.found.left.record]
        right = before[step.found.right.record]
        expect (left.size, right.size) == (step.found.left.size, step.found.right.size)
        for at, test in world.all_matches()[step.found.rule].tests {
          pair = step.found.evidence[at]
          expect left.has(pair.left) and right.has(pair.right)
          expect world.passes(test, [pair.left], [pair.right])
        }

        expect not entries[left[0]].has(right[0])
        joined = (entries[left[0]] + entries[right[0]]).sorted()
        for row in joined { entries[row] = joined }
      }
    }

    expect Set.of(entries) == Set.of(outcome.entries)
  })
}

test "entries that still match are linked by the conflicts, whose vetoes are true" (seed: u64) {
  for_worlds(seed, (world, _) => {
    outcome = world.run()
    var linked = List<Size>.filled_by(world.rows.size, row => row)
    listed = outcome.blocked.map(blocked => blocked.found)
      + outcome.ambiguities.flat_map(each => each.matches)
    for found in listed {
      (from, to) = (linked[found.left.record], linked[found.right.record])
      for edit label in linked {
        if label == from { label = to }
      }
    }

    for left in outcome.entries {
      for right in outcome.entries {
        is_settled =
          world.is_decided(:apart, left, right) and not world.is_decided(:together, left, right)
        if not is_settled and world.all_matches().any(rule => world.applies(rule, left, right)) {
          expect linked[left[0]] == linked[right[0]]
        }
      }
    }

    for clash in outcome.blocked.map(blocked => blocked.clash)
        + outcome.ambiguities.map(each => each.clash) {
      expect world.applies(world.all_vetoes()[clash.veto], [clash.pair.left], [clash.pair.right])
    }
  })
}
