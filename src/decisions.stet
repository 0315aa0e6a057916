// Marks the records that a person's `together` and `apart` decisions name.
import ./records { Coverage, Record }
import ./rules { Rules }
import ./tokens { RuleError }
import ./values { Value }

pub fn mark(edit all: [Record], rules: Rules, coverage: [Coverage]) {
  var positions = Map<Text, Size>()
  for position, record in all { positions[record.name] = position }

  for decision in rules.decisions {
    label = "line {decision.line}"
    for reference in decision.records {
      // After the next export, a line number would quietly name some other record.
      if not coverage[reference.source].has_ids {
        message = "{rules.sources[reference.source].name} needs an id column to be named here"
        fail RuleError { at: reference.at, message }
      }

      position = positions.get(reference.name)
        else fail RuleError { at: reference.at, message: "there's no record {reference.name}" }
      all[position].cells[decision.field].push(Value { text: label, key: label })
    }
  }
}
