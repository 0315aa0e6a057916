// Compares merging with a slow model, on generated rules and records. The model is written from
// README.md, and shares no code with the program.
import random
import ./helpers
import ./merging { Outcome }

type Word = same | different | both | either
type Test { word: Word, field: Int, value: Int }
type Row { cells: List<List<Int>> }
type World { rows: List<Row>, matches: List<List<Test>>, vetoes: List<List<Test>> }
type Entry = List<Size>

const field_count = 4

fn random_rule(edit rng: random.Rng, first: Word, others: [Word]) -> List<Test> {
  List.filled_by(1 + rng.below(2), at => {
    word = if at == 0 { first } else { others[rng.below(others.size)] }
    Test { word, field: rng.below(field_count), value: rng.below(2) }
  })
}

// The values come from a small range, so that matches, chains and vetoes are all common.
fn random_world(edit rng: random.Rng) -> World {
  value_count = 2 + rng.below(8)
  sizes = [0, 0, 0, 1, 1, 1, 2]
  rows = List.filled_by(rng.below(16), _ => Row {
    cells: List.filled_by(
      field_count,
      _ => List.filled_by(sizes[rng.below(7)], _ => rng.below(value_count)),
    ),
  })

  World {
    rows,
    matches: List.filled_by(1 + rng.below(4), _ => random_rule(edit rng, :same, [
      :same,
      :same,
      :both,
      :either,
    ])),
    vetoes: List.filled_by(rng.below(3), _ => random_rule(edit rng, :different, Word.all)),
  }
}

fn rule_text(keyword: Str, number: Int, tests: [Test]) -> Text {
  parts = tests.map(test => match test.word {
    :same | :different => "{test.word.name} f{test.field}"
    :both | :either => "{test.word.name} f{test.field} is \"{test.value}\""
  })

  "{keyword} \"{number}\": {parts.join(" and ")}\n"
}

fn World.run(self) -> Outcome {
  var text = "source s\n", file = "id,f0,f1,f2,f3\n"
  for field in 0..field_count { text.add("field f{field}: split \";\"\n") }
  for number, tests in @matches { text.add(rule_text("match", number, tests)) }
  for number, tests in @vetoes { text.add(rule_text("veto", number, tests)) }
  for number, row in @rows {
    cells = row.cells.map(cell => cell.map(value => "{value}").join(";"))
    file.add("{number},{cells.join(",")}\n")
  }

  (parsed, all) = helpers.load(text, [file])
  merging.merge(parsed, all)
}

// Tests the pooled values of two entries.
fn World.passes(self, test: Test, left: [Size], right: [Size]) -> Bool {
  ours = Set.of(left.flat_map(row => @rows[row].cells[test.field]))
  theirs = Set.of(right.flat_map(row => @rows[row].cells[test.field]))
  match test.word {
    :same => ours.has_any(theirs)
    :different => ours.size > 0 and theirs.size > 0 and not ours.has_any(theirs)
    :both => ours.has(test.value) and theirs.has(test.value)
    :either => ours.has(test.value) or theirs.has(test.value)
  }
}

fn World.applies(self, tests: [Test], left: [Size], right: [Size]) -> Bool {
  tests.all(test => @passes(test, left, right))
}

fn World.has_veto(self, entry: [Size]) -> Bool {
  entry.any(a => entry.any(b => a != b and @vetoes.any(veto => @applies(veto, [a], [b]))))
}

fn World.is_linked(self, rule: [Test], left: Entry, right: Entry) -> Bool {
  @applies(rule, left, right) and not @has_veto(left + right)
}

fn World.groups(self, rule: [Test], entries: [Entry]) -> List<List<Entry>> {
  var groups = List<List<Entry>>()
  for entry in entries {
    near = groups.filter(group => group.any(other => @is_linked(rule, entry, other)))
    groups.retain(group => not near.has(group))
    groups.push(near.flat_map(group => group) + [entry])
  }

  groups
}

// Returns the entries after one round, or none if no rule can merge anything.
fn World.after_round(self, entries: [Entry]) -> List<Entry>? {
  for rule in @matches {
    next = @groups(rule, entries).flat_map(group => {
      joined = group.flat_map(entry => entry).sorted()
      if @has_veto(joined) { group } else { [joined] }
    })

    if next.size < entries.size { return next.sorted() }
  }

  none
}

fn World.expected_entries(self) -> List<Entry> {
  var entries = List<Entry>.filled_by(@rows.size, row => [row])
  while @after_round(entries) is some(next) { entries = next }
  entries
}

// Runs a check on several worlds for each seed, since each is quick.
fn for_worlds(seed: u64, check: fn(World, edit random.Rng)) {
  var rng = random.new(seed)
  for _ in 0..10 { check(random_world(edit rng), edit rng) }
}

test "the entries are the model's" (seed: u64) {
  for_worlds(seed, (world, _) => { expect world.run().entries == world.expected_entries() })
}

test "the order of the rows makes no difference" (seed: u64) {
  for_worlds(seed, (world, rng) => {
    var order = List<Size>.filled_by(world.rows.size, row => row)
    rng.shuffle(edit order)
    shuffled = World { ..world, rows: order.map(row => world.rows[row]) }
    entries = shuffled.run().entries.map(entry => entry.map(row => order[row]).sorted())
    expect entries.sorted() == world.run().entries
  })
}

test "replaying the history gives the entries, and all of its evidence is true" (seed: u64) {
  for_worlds(seed, (world, _) => {
    outcome = world.run()
    var entries = List<Entry>.filled_by(world.rows.size, row => [row])
    for round in outcome.history.chunks_by(step => step.round) {
      before = copy entries
      for step in round {
        left = before[step.found.left.record]
        right = before[step.found.right.record]
        expect (left.size, right.size) == (step.found.left.size, step.found.right.size)
        for at, test in world.matches[step.found.rule] {
          pair = step.found.evidence[at]
          expect left.has(pair.left) and right.has(pair.right)
          expect world.passes(test, [pair.left], [pair.right])
        }

        expect not entries[left[0]].has(right[0])
        joined = (entries[left[0]] + entries[right[0]]).sorted()
        for row in joined { entries[row] = joined }
      }
    }

    expect Set.of(entries) == Set.of(outcome.entries)
  })
}

test "entries that still match are linked by the conflicts, whose vetoes are true" (seed: u64) {
  for_worlds(seed, (world, _) => {
    outcome = world.run()
    var linked = List<Size>.filled_by(world.rows.size, row => row)
    listed = outcome.blocked.map(blocked => blocked.found)
      + outcome.ambiguities.flat_map(each => each.matches)
    for found in listed {
      (from, to) = (linked[found.left.record], linked[found.right.record])
      for edit label in linked {
        if label == from { label = to }
      }
    }

    for left in outcome.entries {
      for right in outcome.entries {
        if world.matches.any(rule => world.applies(rule, left, right)) {
          expect linked[left[0]] == linked[right[0]]
        }
      }
    }

    for clash in outcome.blocked.map(blocked => blocked.clash)
        + outcome.ambiguities.map(each => each.clash) {
      expect world.applies(world.vetoes[clash.veto], [clash.pair.left], [clash.pair.right])
    }
  })
}
