// The combined inventory: the merged entries, each with its surviving values and its history.
import ./merging { Ambiguity, Blocked, Merge, leaves_no_match }
import ./partition { holds_each_once, obeys }
import ./records { Record }
import ./rules { Choice, Field, Rules, first_declared_field }
import ./survival { Verdict, first_with, follows_choice, follows_preferences, is_faithful }
import ./tokens { RuleError }

// There's a verdict for each declared field.
pub data Entry { records: List<Size>, verdicts: List<Verdict>, history: List<Merge> }

pub data Inventory {
  entries: List<Entry>,
  entry_of: List<Size>,  // for each record
  blocked: List<Blocked>,
  ambiguities: List<Ambiguity>,
}

// Each declared field has a verdict, and each verdict is faithful to the records.
spec fn has_faithful_fields(
  verdicts: [Verdict],
  rules: Rules,
  all: [Record],
  members: [Size],
) -> Bool {
  (every verdict in verdicts { is_faithful(verdict, all, members) })
    and every field in first_declared_field..rules.fields.size {
      verdicts.get(field - first_declared_field)?.field == field
    }
}

spec fn names_one_of(choice: Choice, all: [Record], members: [Size]) -> Bool {
  any member in members {
    all.get(member) is some(record) and record.name == choice.record.name
  }
}

// These are all the choices that name any of these records.
spec fn are_choices_for(choices: [Choice], rules: Rules, all: [Record], members: [Size]) -> Bool {
  (every each in choices { rules.choices.has(each) and names_one_of(each, all, members) })
    and every each in rules.choices {
      if names_one_of(each, all, members) { choices.has(each) }
    }
}

// The preferences decide every field, unless a person chose that very field of this very entry.
spec fn has_preferred_values(
  verdicts: [Verdict],
  rules: Rules,
  all: [Record],
  members: [Size],
) -> Bool {
  every verdict in verdicts {
    (any each in rules.choices {
      each.field == verdict.field and names_one_of(each, all, members)
    })
      or (rules.fields.get(verdict.field) is some(declared)
        and follows_preferences(verdict, declared, all, members))
  }
}

spec fn has_chosen_values(
  verdicts: [Verdict],
  rules: Rules,
  all: [Record],
  members: [Size],
) -> Bool {
  every verdict in verdicts {
    every each in rules.choices {
      if each.field == verdict.field and names_one_of(each, all, members) {
        follows_choice(verdict, each.value, all, members)
      }
    }
  }
}

// No record of the entry has the value, or a person chose another one for the same field.
spec fn is_unusable(one: Choice, choices: [Choice], all: [Record], members: [Size]) -> Bool {
  first_with(one.value, all, members, one.field) is none or any other in choices {
    other.field == one.field and other.value.key != one.value.key
  }
}

spec fn has_unusable_choice(rules: Rules, all: [Record], members: [Size]) -> Bool {
  choices = rules.choices.filter(each => names_one_of(each, all, members))
  any each in choices { is_unusable(each, choices, all, members) }
}

// `choices` has all of this entry's, in the order that they're written.
fn verdict_for(
  declared: Field,
  field: Size,
  all: [Record],
  members: [Size],
  choices: [Choice],
) -> Verdict {
  claim if fails {
    any each in choices { is_unusable(each, choices, all, members) }
  }

  claim if succeeds { result.field == field and is_faithful(result, all, members) }
  claim if succeeds {
    every each in choices {
      if each.field == field { follows_choice(result, each.value, all, members) }
    }
  }

  claim if succeeds and every each in choices { each.field != field } {
    follows_preferences(result, declared, all, members)
  }

  first = choices.first_where(each => each.field == field)
    else return survival.apply_preferences(declared, field, all, members)

  for later in choices {
    if later.field == field and later.value.key != first.value.key {
      message = "line {first.at.line} already chooses \"{first.value.text}\" "
        + "as the {declared.name} of this entry"
      fail RuleError { at: later.at, message }
    }
  }

  // Every value in the inventory has to name a record that supplied it.
  survival.apply_choice(first.value, field, all, members) else {
    message = "no record in the entry of {first.record.name} has \"{first.value.text}\" "
      + "as its {declared.name}, so no source supplies it"
    fail RuleError { at: first.at, message }
  }
}

fn verdicts_for(rules: Rules, all: [Record], members: [Size], choices: [Choice]) -> List<Verdict> {
  proved require are_choices_for(choices, rules, all, members)
  claim if fails { has_unusable_choice(rules, all, members) }
  claim if succeeds { has_chosen_values(result, rules, all, members) }
  claim if succeeds { has_faithful_fields(result, rules, all, members) }
  claim if succeeds { has_preferred_values(result, rules, all, members) }

  var verdicts = List<Verdict>()
  for field in first_declared_field..rules.fields.size {
    verdicts.push(verdict_for(rules.fields[field], field, all, members, choices))
  }

  verdicts
}

// Returns the choices that name any of these records, in the order that they're written.
fn choices_for(by_record: Map<Text, List<Choice>>, all: [Record], members: [Size]) -> List<Choice> {
  claim every each: Choice {
    result.has(each) == any member in members {
      all.get(member) is some(record) and by_record.get(record.name) is some(own) and own.has(each)
    }
  }

  var found = List<Choice>()
  for member in members {
    if by_record.get(all[member].name) is some(own) { found.extend(own) }
  }

  found.sorted_by(choice => choice.at.line)
}

pub fn build(rules: Rules, all: [Record]) -> Inventory {
  claim if succeeds {
    holds_each_once(result.entries.map(entry => entry.records), all.size)
  }

  claim if succeeds {
    every entry in result.entries { obeys(rules.vetoes, all, entry.records) }
  }

  claim if succeeds {
    every entry in result.entries {
      has_faithful_fields(entry.verdicts, rules, all, entry.records)
    }
  }

  claim if succeeds {
    every entry in result.entries {
      has_preferred_values(entry.verdicts, rules, all, entry.records)
    }
  }

  claim if succeeds {
    every entry in result.entries { has_chosen_values(entry.verdicts, rules, all, entry.records) }
  }

  // The entries are those of merging, and there's an inventory unless a choice can't be used.
  claim if merging.merge(rules, all) returns merged {
    if succeeds {
      result.entries.map(entry => entry.records) == merged.entries
    } else {
      any members in merged.entries { has_unusable_choice(rules, all, members) }
    }
  }

  claim if succeeds {
    leaves_no_match(
      result.entries.map(entry => entry.records),
      result.blocked,
      result.ambiguities,
      rules,
      all,
    )
  }

  outcome = merging.merge(rules, all)
  var entry_of = List<Size>.filled(all.size, 0)
  for number, members in outcome.entries {
    for record in members { entry_of[record] = number }
  }

  var histories = List.filled(outcome.entries.size, List<Merge>())
  for step in outcome.history { histories[entry_of[step.found.left.record]].push(step) }

  by_record = rules.choices.group_by(choice => choice.record.name)
  var entries = List<Entry>()
  for number, members in outcome.entries {
    verdicts = verdicts_for(rules, all, members, choices_for(by_record, all, members))
    entries.push(Entry { records: members, verdicts: verdicts, history: histories[number] })
  }

  Inventory { entries, entry_of, blocked: outcome.blocked, ambiguities: outcome.ambiguities }
}
