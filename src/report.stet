// The inventory with names in place of positions. This is the JSON output, and the other formats
// are written from it.
import json { Json }
import ./conditions { Clash, Pair }
import ./inventory { Inventory }
import ./merging
import ./records { Coverage, Record }
import ./rules { Rules, Test, first_declared_field }
import ./survival { Candidate, Choice }

pub data Source { name: Text, records: Int, missing_fields: List<Text>, unused_columns: List<Text> }
pub data Supplied { value: Text, source: Text, record: Text }
pub data Overruled { value: Text, source: Text, record: Text, by: Text }

pub data Field {
  name: Text,
  kept: List<Supplied>,
  disputed: List<Supplied>,
  overruled: List<Overruled>,
}

// What one record has in the field that a test looks at.
pub data Witness { record: Text, values: List<Text> }
pub data Fact { test: Text, left: Witness, right: Witness }

// An entry as it was at the time: its first record, and how many it had.
pub data Side { record: Text, size: Int }
pub data Match { rule: Text, left: Side, right: Side, evidence: List<Fact> }
pub data Merge { round: Int, found: Match }
pub data Veto { rule: Text, evidence: List<Fact> }

// Entries are numbered from 1. A field that none of the records has is left out.
pub data Entry { number: Int, records: List<Text>, fields: List<Field>, history: List<Merge> }

pub data Refusal { entries: List<Int>, matches: List<Match>, veto: Veto }
pub data Dispute { entry: Int, field: Text, values: List<Supplied> }
pub type Conflict = blocked(Refusal) | ambiguous(Refusal) | disputed(Dispute)

pub data Report {
  sources: List<Source>,
  fields: List<Text>,
  entries: List<Entry>,
  conflicts: List<Conflict>,
}

pub Conflict is Json { tag = :member("kind") }
pub Merge is Json { found as "match" }
pub Report is Json

type Names { rules: read Rules, all: [Record], entry_of: [Size] }

fn Names.supplied(self, candidate: Candidate) -> Supplied {
  record = @all[candidate.record]
  Supplied {
    value: candidate.value.text,
    source: @rules.sources[record.source].name,
    record: record.name,
  }
}

fn Names.field(self, choice: Choice) -> Field {
  Field {
    name: @rules.fields[choice.field].name,
    kept: choice.kept.map(candidate => @supplied(candidate)),
    disputed: choice.disputed.map(candidate => @supplied(candidate)),
    overruled: choice.overruled.map(loser => {
      Supplied { value, source, record } = @supplied(loser.candidate)
      Overruled { value, source, record, by: @rules.preference_text(loser.preference) }
    }),
  }
}

fn Names.witness(self, record: Size, field: Size) -> Witness {
  Witness { record: @all[record].name, values: @all[record].cells[field].map(value => value.text) }
}

fn Names.fact(self, test: Test, pair: Pair) -> Fact {
  Fact {
    test: @rules.test_text(test),
    left: @witness(pair.left, test.field),
    right: @witness(pair.right, test.field),
  }
}

fn Names.side(self, side: merging.Side) -> Side {
  Side { record: @all[side.record].name, size: side.size }
}

fn Names.found(self, found: merging.Match) -> Match {
  rule = @rules.matches[found.rule]
  evidence = List.filled_by(rule.tests.size, at => @fact(rule.tests[at], found.evidence[at]))
  Match { rule: rule.name, left: @side(found.left), right: @side(found.right), evidence }
}

fn Names.refusal(self, matches: [merging.Match], clash: Clash) -> Refusal {
  var entries = Set<Int>()
  for found in matches {
    for side in [found.left, found.right] { _ = entries.add(@entry_of[side.record] + 1) }
  }

  veto = @rules.vetoes[clash.veto]
  Refusal {
    entries: entries.keys().sorted(),
    matches: matches.map(found => @found(found)),
    veto: Veto { rule: veto.name, evidence: veto.tests.map(test => @fact(test, clash.pair)) },
  }
}

fn Names.entry(self, number: Int, entry: inventory.Entry) -> Entry {
  Entry {
    number,
    records: entry.records.map(record => @all[record].name),
    fields: entry.choices.filter_map(choice => {
      if choice.kept.is_empty() and choice.disputed.is_empty() {
        none
      } else {
        some(@field(choice))
      }
    }),
    history: entry.history.map(step => Merge { round: step.round, found: @found(step.found) }),
  }
}

pub fn describe(rules: Rules, all: [Record], coverage: [Coverage], combined: Inventory) -> Report {
  names = Names { rules, all, entry_of: combined.entry_of }
  entries = List.filled_by(combined.entries.size, at => names.entry(at + 1, combined.entries[at]))

  var conflicts = List<Conflict>()
  for ambiguity in combined.ambiguities {
    conflicts.push(:ambiguous(names.refusal(ambiguity.matches, ambiguity.clash)))
  }

  for blocked in combined.blocked {
    conflicts.push(:blocked(names.refusal([blocked.found], blocked.clash)))
  }

  for entry in entries {
    for field in entry.fields {
      if field.disputed.is_empty() { continue }
      conflicts.push(:disputed(Dispute {
        entry: entry.number,
        field: field.name,
        values: field.disputed,
      }))
    }
  }

  sources = List.filled_by(coverage.size, at => Source {
    name: rules.sources[at].name,
    records: coverage[at].record_count,
    missing_fields: coverage[at].missing_fields,
    unused_columns: coverage[at].unused_columns,
  })

  Report {
    sources,
    fields: rules.fields[first_declared_field..].map(field => field.name),
    entries,
    conflicts,
  }
}
