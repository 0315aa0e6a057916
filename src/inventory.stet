// The combined inventory: the merged entries, each with its surviving values and its history.
import ./merging { Ambiguity, Blocked, Merge, leaves_no_match }
import ./partition { holds_each_once, obeys }
import ./records { Record }
import ./rules { Rules, first_declared_field }
import ./survival { Choice, follows_preferences, is_faithful }

// There's a choice for each declared field.
pub data Entry { records: List<Size>, choices: List<Choice>, history: List<Merge> }

pub data Inventory {
  entries: List<Entry>,
  entry_of: List<Size>,  // for each record
  blocked: List<Blocked>,
  ambiguities: List<Ambiguity>,
}

// Each declared field has a choice, and each choice is faithful to the records.
spec fn has_faithful_fields(
  choices: [Choice],
  rules: Rules,
  all: [Record],
  members: [Size],
) -> Bool {
  (every choice in choices { is_faithful(choice, all, members) })
    and every field in first_declared_field..rules.fields.size {
      choices.get(field - first_declared_field)?.field == field
    }
}

spec fn has_preferred_values(
  choices: [Choice],
  rules: Rules,
  all: [Record],
  members: [Size],
) -> Bool {
  every choice in choices {
    rules.fields.get(choice.field) is some(declared)
      and follows_preferences(choice, declared, all, members)
  }
}

fn choose_values(rules: Rules, all: [Record], members: [Size]) -> List<Choice> {
  claim has_faithful_fields(result, rules, all, members)
  claim has_preferred_values(result, rules, all, members)

  var choices = List<Choice>()
  for field in first_declared_field..rules.fields.size {
    choices.push(survival.choose(rules.fields[field], field, all, members))
  }

  choices
}

pub fn build(rules: Rules, all: [Record]) -> Inventory {
  claim holds_each_once(result.entries.map(entry => entry.records), all.size)
  claim every entry in result.entries { obeys(rules.vetoes, all, entry.records) }
  claim every entry in result.entries {
    has_faithful_fields(entry.choices, rules, all, entry.records)
  }

  claim every entry in result.entries {
    has_preferred_values(entry.choices, rules, all, entry.records)
  }

  claim leaves_no_match(
    result.entries.map(entry => entry.records),
    result.blocked,
    result.ambiguities,
    rules,
    all,
  )

  outcome = merging.merge(rules, all)
  var entry_of = List<Size>.filled(all.size, 0)
  for number, members in outcome.entries {
    for record in members { entry_of[record] = number }
  }

  var histories = List.filled(outcome.entries.size, List<Merge>())
  for step in outcome.history { histories[entry_of[step.found.left.record]].push(step) }

  var entries = List<Entry>()
  for number, members in outcome.entries {
    choices = choose_values(rules, all, members)
    entries.push(Entry { records: members, choices, history: histories[number] })
  }

  Inventory { entries, entry_of, blocked: outcome.blocked, ambiguities: outcome.ambiguities }
}
