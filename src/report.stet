// The inventory with names in place of positions. This is the JSON output, and the other formats
// are written from it.
import json { Json }
import ./conditions { Clash, Pair, is_vetoed }
import ./inventory { Inventory }
import ./merging
import ./partition { times_in }
import ./records { Coverage, Record, has_unique_names }
import ./rules { Rules, Test, first_declared_field }
import ./survival { Candidate, Verdict }

pub data Source { name: Text, records: Int, missing_fields: List<Text>, unused_columns: List<Text> }

// `written` is what the record wrote, if that isn't the value.
pub data Supplied { value: Text, source: Text, record: Text, written: Text? = none }
pub data Overruled { value: Text, source: Text, record: Text, by: Text, written: Text? = none }

pub data Field {
  name: Text,
  kept: List<Supplied>,
  disputed: List<Supplied>,
  overruled: List<Overruled>,
}

// What one record has in the field that a test looks at. If it wrote any of the values
// differently, `written` has them all as it wrote them.
pub data Witness { record: Text, values: List<Text>, written: List<Text>? = none }
pub data Fact { test: Text, left: Witness, right: Witness }

// An entry as it was at the time: its first record, and how many it had.
pub data Side { record: Text, size: Int }
pub data Match { rule: Text, left: Side, right: Side, evidence: List<Fact> }
pub data Merge { round: Int, found: Match }
pub data Veto { rule: Text, evidence: List<Fact> }

// Entries are numbered from 1. A field that none of the records has is left out.
pub data Entry { number: Int, records: List<Text>, fields: List<Field>, history: List<Merge> }

pub data Refusal { entries: List<Int>, matches: List<Match>, veto: Veto }
pub data Dispute { entry: Int, field: Text, values: List<Supplied> }
pub type Conflict = blocked(Refusal) | ambiguous(Refusal) | disputed(Dispute)

pub data Report {
  sources: List<Source>,
  fields: List<Text>,
  entries: List<Entry>,
  conflicts: List<Conflict>,
}

pub Conflict is Json { tag = :member("kind") }
pub Merge is Json { found as "match" }
pub Report is Json

// These are the candidates, in order, each with its own record's name and that record's source.
spec fn shows_values(
  shown: [Supplied],
  candidates: [Candidate],
  rules: Rules,
  all: [Record],
) -> Bool {
  shown.size == candidates.size and every at, candidate in candidates {
    all.get(candidate.record) is some(record)
      and rules.sources.get(record.source) is some(source)
      and shown[at].value == candidate.value.text
      and shown[at].written == candidate.value.written
      and shown[at].record == record.name
      and shown[at].source == source.name
  }
}

spec fn shows_verdict(shown: Field, verdict: Verdict, rules: Rules, all: [Record]) -> Bool {
  rules.fields.get(verdict.field) is some(declared)
    and shown.name == declared.name
    and shows_values(shown.kept, verdict.kept, rules, all)
    and shows_values(shown.disputed, verdict.disputed, rules, all)
}

spec fn shows_records(names: [Text], members: [Size], all: [Record]) -> Bool {
  names.size == members.size
    and every at, member in members { member < all.size and names[at] == all[member].name }
}

// It has all of the entry's records and values, and no others.
spec fn shows_entry(shown: Entry, entry: inventory.Entry, rules: Rules, all: [Record]) -> Bool {
  shows_records(shown.records, entry.records, all)
    and (every field in shown.fields {
      any verdict in entry.verdicts { shows_verdict(field, verdict, rules, all) }
    })
    and every verdict in entry.verdicts {
      verdict.kept.size + verdict.disputed.size == 0
        or any field in shown.fields { shows_verdict(field, verdict, rules, all) }
    }
}

spec fn dispute_count(fields: [Field]) -> Int { fields.count(field => field.disputed.size > 0) }

// It has just the inventory's entries, and a conflict for each refusal and each disputed field.
spec fn shows_inventory(whole: Report, combined: Inventory, rules: Rules, all: [Record]) -> Bool {
  disputes = whole.entries.sum(entry => dispute_count(entry.fields))
  whole.entries.size == combined.entries.size
    and whole.conflicts.size == combined.ambiguities.size + combined.blocked.size + disputes
    and every at, entry in whole.entries {
      entry.number == at + 1 and shows_entry(entry, combined.entries[at], rules, all)
    }
}

type Names { rules: read Rules, all: [Record], entry_of: [Size] }

fn Names.supplied(self, candidate: Candidate) -> Supplied {
  record = @all[candidate.record]
  Supplied {
    value: candidate.value.text,
    source: @rules.sources[record.source].name,
    record: record.name,
    written: candidate.value.written,
  }
}

fn Names.field(self, verdict: Verdict) -> Field {
  claim shows_verdict(result, verdict, @rules, @all)

  Field {
    name: @rules.fields[verdict.field].name,
    kept: verdict.kept.map(candidate => @supplied(candidate)),
    disputed: verdict.disputed.map(candidate => @supplied(candidate)),
    overruled: verdict.overruled.map(loser => {
      Supplied { value, source, record, written } = @supplied(loser.candidate)
      Overruled { value, source, record, by: loser.reason.text(@rules), written }
    }),
  }
}

fn Names.witness(self, record: Size, field: Size) -> Witness {
  cell = @all[record].cells[field]
  var witness = Witness { record: @all[record].name, values: cell.map(value => value.text) }
  if cell.any(value => value.written is not none) {
    witness.written = cell.map(value => value.written else value.text)
  }

  witness
}

fn Names.fact(self, test: Test, pair: Pair) -> Fact {
  Fact {
    test: @rules.test_text(test),
    left: @witness(pair.left, test.field),
    right: @witness(pair.right, test.field),
  }
}

fn Names.side(self, side: merging.Side) -> Side {
  Side { record: @all[side.record].name, size: side.size }
}

fn Names.found(self, found: merging.Match) -> Match {
  rule = @rules.matches[found.rule]
  evidence = List.filled_by(rule.tests.size, at => @fact(rule.tests[at], found.evidence[at]))
  Match { rule: rule.name, left: @side(found.left), right: @side(found.right), evidence }
}

fn Names.refusal(self, matches: [merging.Match], clash: Clash) -> Refusal {
  var entries = Set<Int>()
  for found in matches {
    for side in [found.left, found.right] { _ = entries.add(@entry_of[side.record] + 1) }
  }

  veto = @rules.vetoes[clash.veto]
  Refusal {
    entries: entries.keys().sorted(),
    matches: matches.map(found => @found(found)),
    veto: Veto { rule: veto.name, evidence: veto.tests.map(test => @fact(test, clash.pair)) },
  }
}

fn Names.entry(self, number: Int, entry: inventory.Entry) -> Entry {
  claim result.number == number and shows_entry(result, entry, @rules, @all)

  Entry {
    number,
    records: entry.records.map(record => @all[record].name),
    fields: entry.verdicts.filter_map(verdict => {
      if verdict.kept.is_empty() and verdict.disputed.is_empty() {
        none
      } else {
        some(@field(verdict))
      }
    }),
    history: entry.history.map(step => Merge { round: step.round, found: @found(step.found) }),
  }
}

fn describe(rules: Rules, all: [Record], coverage: [Coverage], combined: Inventory) -> Report {
  claim shows_inventory(result, combined, rules, all)

  names = Names { rules, all, entry_of: combined.entry_of }
  entries = List.filled_by(combined.entries.size, at => names.entry(at + 1, combined.entries[at]))

  var conflicts = List<Conflict>()
  for ambiguity in combined.ambiguities {
    conflicts.push(:ambiguous(names.refusal(ambiguity.matches, ambiguity.clash)))
  }

  for blocked in combined.blocked {
    conflicts.push(:blocked(names.refusal([blocked.found], blocked.clash)))
  }

  spec refusals = conflicts.size
  for done, entry in entries {
    invariant conflicts.size == refusals + entries[..done].sum(each => dispute_count(each.fields))

    spec before = conflicts.size
    for at, field in entry.fields {
      invariant conflicts.size == before + dispute_count(entry.fields[..at])

      if field.disputed.is_empty() { continue }
      conflicts.push(:disputed(Dispute {
        entry: entry.number,
        field: field.name,
        values: field.disputed,
      }))
    }
  }

  sources = List.filled_by(coverage.size, at => Source {
    name: rules.sources[at].name,
    records: coverage[at].record_count,
    missing_fields: coverage[at].missing_fields,
    unused_columns: coverage[at].unused_columns,
  })

  Report {
    sources,
    fields: rules.fields[first_declared_field..].map(field => field.name),
    entries,
    conflicts,
  }
}

spec fn times_listed(entry: Entry, name: Text) -> Int { entry.records.count(each => each == name) }

spec fn lists_no_vetoed_pair(entry: Entry, rules: Rules, all: [Record]) -> Bool {
  every left in 0..all.size {
    every right in 0..all.size {
      if left != right
          and entry.records.has(all[left].name)
          and entry.records.has(all[right].name) {
        not is_vetoed(rules.vetoes, all[left], all[right])
      }
    }
  }
}

// The record has the name and the source that are shown, and has the value in a field of that name.
spec fn supplies(record: Record, shown: Supplied, field_name: Text, rules: Rules) -> Bool {
  record.name == shown.record
    and rules.sources.get(record.source) is some(source)
    and source.name == shown.source
    and any field, declared in rules.fields {
      declared.name == field_name
        and record.cells.get(field) is some(cell)
        and any value in cell { value.text == shown.value and value.written == shown.written }
    }
}

spec fn are_attributed(
  values: [Supplied],
  field_name: Text,
  entry: Entry,
  rules: Rules,
  all: [Record],
) -> Bool {
  every shown in values {
    entry.records.has(shown.record)
      and any record in all { supplies(record, shown, field_name, rules) }
  }
}

spec fn names_its_suppliers(entry: Entry, rules: Rules, all: [Record]) -> Bool {
  every field in entry.fields {
    are_attributed(field.kept, field.name, entry, rules, all)
      and are_attributed(field.disputed, field.name, entry, rules, all)
  }
}

proof fn counts_by_name(names: [Text], members: [Size], all: [Record], record: Int) {
  require has_unique_names(all), shows_records(names, members, all), 0 <= record < all.size
  claim names.count(each => each == all[record].name) == times_in(members, record)

  if members.size > 0 { counts_by_name(names[1..], members[1..], all, record) }
}

// Merges the records, and reports on them. The claims are SPEC.md's rules, by the printed names.
pub fn build(rules: Rules, all: [Record], coverage: [Coverage]) -> Report {
  claim if succeeds and has_unique_names(all) {
    every record in all {
      result.entries.sum(entry => times_listed(entry, record.name)) == 1
    }
  }

  claim if succeeds {
    every entry in result.entries {
      every name in entry.records {
        any record in all { record.name == name }
      }
    }
  }

  claim if succeeds and has_unique_names(all) {
    every entry in result.entries { lists_no_vetoed_pair(entry, rules, all) }
  }

  claim if succeeds {
    every entry in result.entries { names_its_suppliers(entry, rules, all) }
  }

  // This carries the inventory's other claims over to the report.
  claim if succeeds and inventory.build(rules, all) returns merged {
    shows_inventory(result, merged, rules, all)
  }

  combined = inventory.build(rules, all)
  whole = describe(rules, all, coverage, combined)
  prove every record in 0..all.size {
    if has_unique_names(all) {
      whole.entries.sum(entry => times_listed(entry, all[record].name)) == 1
    }
  } by {
    prove every at, entry in whole.entries {
      times_listed(entry, all[record].name) == times_in(combined.entries[at].records, record)
    } by {
      counts_by_name(entry.records, combined.entries[at].records, all, record)
    }
  }

  whole
}
