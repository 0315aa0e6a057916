// The combined inventory: the merged entries, each with its surviving values and its history.
import ./merging { Ambiguity, Blocked, Merge, leaves_no_match }
import ./partition { holds_each_once, obeys }
import ./records { Record }
import ./rules { Chosen, Field, Rules, first_declared_field }
import ./survival { Choice, first_with, follows_person, follows_preferences, is_faithful }
import ./tokens { RuleError }

// There's a choice for each declared field.
pub data Entry { records: List<Size>, choices: List<Choice>, history: List<Merge> }

pub data Inventory {
  entries: List<Entry>,
  entry_of: List<Size>,  // for each record
  blocked: List<Blocked>,
  ambiguities: List<Ambiguity>,
}

// Each declared field has a choice, and each choice is faithful to the records.
spec fn has_faithful_fields(
  choices: [Choice],
  rules: Rules,
  all: [Record],
  members: [Size],
) -> Bool {
  (every choice in choices { is_faithful(choice, all, members) })
    and every field in first_declared_field..rules.fields.size {
      choices.get(field - first_declared_field)?.field == field
    }
}

spec fn names_one_of(chosen: Chosen, all: [Record], members: [Size]) -> Bool {
  any member in members {
    all.get(member) is some(record) and record.name == chosen.record.name
  }
}

// All that a person chose for any of these records.
spec fn is_chosen_for(chosen: [Chosen], rules: Rules, all: [Record], members: [Size]) -> Bool {
  (every each in chosen { rules.chosen.has(each) and names_one_of(each, all, members) })
    and every each in rules.chosen {
      if names_one_of(each, all, members) { chosen.has(each) }
    }
}

// The preferences decide every field, unless a person chose that very field of this very entry.
spec fn has_preferred_values(
  choices: [Choice],
  rules: Rules,
  all: [Record],
  members: [Size],
) -> Bool {
  every choice in choices {
    (any each in rules.chosen {
      each.field == choice.field and names_one_of(each, all, members)
    })
      or (rules.fields.get(choice.field) is some(declared)
        and follows_preferences(choice, declared, all, members))
  }
}

spec fn has_chosen_values(choices: [Choice], rules: Rules, all: [Record], members: [Size]) -> Bool {
  every choice in choices {
    every each in rules.chosen {
      if each.field == choice.field and names_one_of(each, all, members) {
        follows_person(choice, each.value, all, members)
      }
    }
  }
}

// No record of the entry has the value, or a person chose another one for the same field.
spec fn is_unusable(one: Chosen, chosen: [Chosen], all: [Record], members: [Size]) -> Bool {
  first_with(one.value, all, members, one.field) is none or any other in chosen {
    other.field == one.field and other.value.key != one.value.key
  }
}

spec fn has_unusable_choice(rules: Rules, all: [Record], members: [Size]) -> Bool {
  chosen = rules.chosen.filter(each => names_one_of(each, all, members))
  any each in chosen { is_unusable(each, chosen, all, members) }
}

// `chosen` is what a person chose for this entry, in the order that it's written.
fn choose_value(
  declared: Field,
  field: Size,
  all: [Record],
  members: [Size],
  chosen: [Chosen],
) -> Choice {
  claim if fails {
    any each in chosen { is_unusable(each, chosen, all, members) }
  }

  claim if succeeds { result.field == field and is_faithful(result, all, members) }
  claim if succeeds {
    every each in chosen {
      if each.field == field { follows_person(result, each.value, all, members) }
    }
  }

  claim if succeeds and every each in chosen { each.field != field } {
    follows_preferences(result, declared, all, members)
  }

  first = chosen.first_where(each => each.field == field)
    else return survival.choose(declared, field, all, members)

  for later in chosen {
    if later.field == field and later.value.key != first.value.key {
      message = "line {first.at.line} already chooses \"{first.value.text}\" "
        + "as the {declared.name} of this entry"
      fail RuleError { at: later.at, message }
    }
  }

  // Every value in the inventory has to name a record that supplied it.
  survival.keep_chosen(first.value, field, all, members) else {
    message = "no record in the entry of {first.record.name} has \"{first.value.text}\" "
      + "as its {declared.name}, so no source supplies it"
    fail RuleError { at: first.at, message }
  }
}

fn choose_values(rules: Rules, all: [Record], members: [Size], chosen: [Chosen]) -> List<Choice> {
  proved require is_chosen_for(chosen, rules, all, members)
  claim if fails { has_unusable_choice(rules, all, members) }
  claim if succeeds { has_chosen_values(result, rules, all, members) }
  claim if succeeds { has_faithful_fields(result, rules, all, members) }
  claim if succeeds { has_preferred_values(result, rules, all, members) }

  var choices = List<Choice>()
  for field in first_declared_field..rules.fields.size {
    choices.push(choose_value(rules.fields[field], field, all, members, chosen))
  }

  choices
}

// Returns what a person chose for any of these records, in the order that it's written.
fn chosen_for(by_record: Map<Text, List<Chosen>>, all: [Record], members: [Size]) -> List<Chosen> {
  claim every each: Chosen {
    result.has(each) == any member in members {
      all.get(member) is some(record) and by_record.get(record.name) is some(own) and own.has(each)
    }
  }

  var found = List<Chosen>()
  for member in members {
    if by_record.get(all[member].name) is some(chosen) { found.extend(chosen) }
  }

  found.sorted_by(chosen => chosen.at.line)
}

pub fn build(rules: Rules, all: [Record]) -> Inventory {
  claim if succeeds {
    holds_each_once(result.entries.map(entry => entry.records), all.size)
  }

  claim if succeeds {
    every entry in result.entries { obeys(rules.vetoes, all, entry.records) }
  }

  claim if succeeds {
    every entry in result.entries {
      has_faithful_fields(entry.choices, rules, all, entry.records)
    }
  }

  claim if succeeds {
    every entry in result.entries {
      has_preferred_values(entry.choices, rules, all, entry.records)
    }
  }

  claim if succeeds {
    every entry in result.entries { has_chosen_values(entry.choices, rules, all, entry.records) }
  }

  // The entries are those of merging, and there's an inventory unless a choice can't be used.
  claim if merging.merge(rules, all) returns merged {
    if succeeds {
      result.entries.map(entry => entry.records) == merged.entries
    } else {
      any members in merged.entries { has_unusable_choice(rules, all, members) }
    }
  }

  claim if succeeds {
    leaves_no_match(
      result.entries.map(entry => entry.records),
      result.blocked,
      result.ambiguities,
      rules,
      all,
    )
  }

  outcome = merging.merge(rules, all)
  var entry_of = List<Size>.filled(all.size, 0)
  for number, members in outcome.entries {
    for record in members { entry_of[record] = number }
  }

  var histories = List.filled(outcome.entries.size, List<Merge>())
  for step in outcome.history { histories[entry_of[step.found.left.record]].push(step) }

  by_record = rules.chosen.group_by(chosen => chosen.record.name)
  var entries = List<Entry>()
  for number, members in outcome.entries {
    choices = choose_values(rules, all, members, chosen_for(by_record, all, members))
    entries.push(Entry { records: members, choices, history: histories[number] })
  }

  Inventory { entries, entry_of, blocked: outcome.blocked, ambiguities: outcome.ambiguities }
}
