// Checks the records that a person's decisions name, and marks those of `together` and `apart`.
import ./conditions { cell_of, is_true_of }
import ./records { Coverage, Record, has_unique_names }
import ./rules { Decision, Reference, Rules, Test }
import ./tokens { RuleError }
import ./values { Value }

spec fn names(references: [Reference], record: Record) -> Bool {
  any reference in references { reference.name == record.name }
}

spec fn are_on_separate_lines(decisions: [Decision]) -> Bool {
  every later in 0..decisions.size {
    every earlier in 0..later { decisions[earlier].line != decisions[later].line }
  }
}

// One decision that uses this field names both records.
spec fn are_decided(decisions: [Decision], field: Int, left: Record, right: Record) -> Bool {
  any decision in decisions {
    decision.field == field and names(decision.records, left) and names(decision.records, right)
  }
}

// Nothing has changed, apart from the fields that the decisions use.
spec fn keeps_data(now: [Record], before: [Record], decisions: [Decision]) -> Bool {
  now.size == before.size and every at, record in now {
    record.name == before[at].name
      and record.source == before[at].source
      and record.cells.size == before[at].cells.size
      and every field, cell in record.cells {
        cell == before[at].cells[field] or any decision in decisions { decision.field == field }
      }
  }
}

spec fn has_key(record: Record, field: Int, key: [u8]) -> Bool {
  any value in cell_of(record, field) { value.key.bytes == key }
}

spec fn key_for(line: Int) -> [u8] { "line ".bytes + signed_decimal(line) }

spec fn gives_key(decisions: [Decision], record: Record, field: Int, key: [u8]) -> Bool {
  any decision in decisions {
    decision.field == field and key == key_for(decision.line) and names(decision.records, record)
  }
}

spec fn has_all_marks(all: [Record], decisions: [Decision]) -> Bool {
  every decision in decisions {
    every record in all {
      if names(decision.records, record) { has_key(record, decision.field, key_for(decision.line)) }
    }
  }
}

spec fn has_no_other_marks(now: [Record], before: [Record], decisions: [Decision]) -> Bool {
  now.size == before.size and every at, record in now {
    every field, cell in record.cells {
      every value in cell {
        cell_of(before[at], field).has(value)
          or gives_key(decisions, record, field, value.key.bytes)
      }
    }
  }
}

proof fn keys_differ(one: Decision, other: Decision) {
  claim if key_for(one.line) == key_for(other.line) { one.line == other.line }
}

// In `apart a:7, a:PC #2`, the #2 is a comment. If it could be the rest of an id, this refuses to
// guess, or the decision would quietly apply to a:PC.
fn check_comments(all: [Record], references: [Reference]) {
  var full_names = Map<Text, Text>()
  for record in all {
    if record.name.cut('#') is (start, some(_)) { full_names[start.trim()] = record.name }
  }

  for reference in references {
    if reference.may_be_cut_short and full_names.get(reference.name) is some(name) {
      message = "put this id in quotes, since the # after it could be part of {name}"
      fail RuleError { at: reference.at, message }
    }
  }
}

fn find_record(
  positions: Map<Text, Size>,
  reference: Reference,
  rules: Rules,
  coverage: [Coverage],
) -> Size {
  // After the next export, a line number would quietly name some other record.
  if not coverage[reference.source].has_ids {
    message = "{rules.sources[reference.source].name} needs an id column to be named here"
    fail RuleError { at: reference.at, message }
  }

  positions.get(reference.name)
    else fail RuleError { at: reference.at, message: "there's no record {reference.name}" }
}

pub fn mark(edit all: [Record], rules: Rules, coverage: [Coverage]) {
  claim keeps_data(all, old all, rules.decisions)

  // No choice is passed over because its record is missing.
  claim if succeeds {
    every choice in rules.choices {
      any record in all { record.name == choice.record.name }
    }
  }

  // `together` and `apart` take effect on exactly the pairs that one such decision names.
  claim if succeeds and has_unique_names(old all) and are_on_separate_lines(rules.decisions) {
    every field: Size {
      if every record in old all { cell_of(record, field).size == 0 } {
        every left in all {
          every right in all {
            is_true_of(Test { field, check: :same }, left, right)
              == are_decided(rules.decisions, field, left, right)
          }
        }
      }
    }
  }

  named_by_choices = rules.choices.map(choice => choice.record)
  check_comments(all, rules.decisions.flat_map(decision => decision.records) + named_by_choices)
  var positions = Map<Text, Size>()
  for position, record in all { positions[record.name] = position }

  prove every name, position in positions { position < all.size and all[position].name == name }
  for reference in named_by_choices { _ = find_record(positions, reference, rules, coverage) }

  prove every one in rules.decisions {
    every other in rules.decisions {
      if key_for(one.line) == key_for(other.line) { one.line == other.line }
    }
  } by {
    keys_differ(one, other)
  }

  for done, decision in rules.decisions {
    invariant keeps_data(all, old all, rules.decisions)
    invariant has_all_marks(all, rules.decisions[..done]) or not has_unique_names(old all)
    invariant has_no_other_marks(all, old all, rules.decisions)

    label = "line {decision.line}"
    for at, reference in decision.records {
      invariant keeps_data(all, old all, rules.decisions)
      invariant has_all_marks(all, rules.decisions[..done]) or not has_unique_names(old all)
      invariant has_no_other_marks(all, old all, rules.decisions)
      invariant if has_unique_names(old all) {
        every record in all {
          if names(decision.records[..at], record) {
            has_key(record, decision.field, key_for(decision.line))
          }
        }
      }

      position = find_record(positions, reference, rules, coverage)
      all[position].cells[decision.field].push(Value { text: label, key: label })
    }
  }
}
