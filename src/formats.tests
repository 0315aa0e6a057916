// Checks that the CSV and the text say what the JSON does, without the code that writes them.
import csv
import ./report { Entry, Fact, Match, Report, Side, Witness }

// Generated values have no semicolons, so no item is quoted.
fn items(cell: Str) -> List<Text> {
  if cell.is_empty() { return [] }
  csv.unescape_formula(cell).split_text("; ").map(item => "{item}")
}

pub fn check_csv(whole: Report, text: Str) {
  rows = csv.rows(text, ',')
  expect rows.size == whole.entries.size + 1
  expect rows.all(row => row.size == 2 * whole.fields.size + 3)
  for at, entry in whole.entries {
    var cells = Map<Text, List<Text>>()
    for column, name in rows[0] { cells[name] = items(rows[at + 1][column]) }
    expect cells["entry number"] == ["{entry.number}"]
    expect cells["source records"] == entry.records
    expect cells["disputed fields"]
      == entry.fields.filter(field => field.kept.is_empty()).map(field => field.name)
    for name in whole.fields {
      kept = entry.fields.filter(field => field.name == name).flat_map(field => field.kept)
      expect cells[name] == kept.map(each => each.value)
      expect cells["{name} from"] == kept.map(each => each.record)
    }
  }
}

fn note(value: Str, written: Text?) -> Text {
  if written is some(text) and text != value { " (written \"{text}\")" } else { "" }
}

fn quoted(value: Str, written: Text?) -> Text { "\"{value}\"{note(value, written)}" }

fn has(witness: Witness) -> Text {
  if witness.values.is_empty() { return "{witness.record} has none" }
  written = witness.written else witness.values
  values = List.filled_by(written.size, at => quoted(witness.values[at], written[at]))
  "{witness.record} has {values.join(", ")}"
}

fn fact_line(fact: Fact) -> Text { "{fact.test}: {has(fact.left)} and {has(fact.right)}" }

fn side_name(side: Side) -> Text {
  side.record + if side.size > 1 { " (with {side.size - 1} more)" } else { "" }
}

fn match_lines(prefix: Str, found: Match) -> List<Text> {
  var lines = found.evidence.map(fact_line)
  lines.insert(0, "{prefix} \"{found.rule}\": {side_name(found.left)} + {side_name(found.right)}")
  lines
}

fn entry_lines(entry: Entry) -> List<Text> {
  var lines: List<Text> = ["Entry {entry.number}: {entry.records.join(", ")}"]
  for field in entry.fields {
    first = lines.size
    for each in field.kept {
      lines.push("{each.value} {each.record}{note(each.value, each.written)}")
    }

    if field.kept.is_empty() { lines.push("? disputed") }
    lines[first].insert(0, "{field.name} ")
    for each in field.overruled {
      lines.push("over {quoted(each.value, each.written)} of {each.record}, by \"{each.by}\"")
    }
  }

  lines + entry.history.flat_map(step => match_lines("round {step.round}, match", step.found))
}

fn conflict_lines(number: Int, conflict: report.Conflict) -> List<Text> {
  var lines = List<Text>()
  match conflict {
    :blocked(refusal) | :ambiguous(refusal) => {
      var numbers = refusal.entries.map(entry => "{entry}")
      last = numbers.pop() else panic("it has entries")
      lines.push("Conflict {number}: entries {numbers.join(", ")} and {last} ")
      if conflict is :blocked(_) { lines[0].add("match, but a veto keeps them apart") }
      if conflict is :ambiguous(_) { lines[0].add("are linked by matches, but can't all be one") }
      for found in refusal.matches { lines.append(match_lines("match", found)) }
      lines.push("veto \"{refusal.veto.rule}\"")
      lines.append(refusal.veto.evidence.map(fact_line))
    }
    :disputed(dispute) => {
      lines.push("Conflict {number}: no rule decides the {dispute.field} of entry {dispute.entry}")
      for each in dispute.values {
        lines.push("{each.record} has {quoted(each.value, each.written)}")
      }
    }
  }

  lines
}

// This ignores spacing, which the examples check.
pub fn check_text(whole: Report, text: Str) {
  var expected = whole.entries.flat_map(entry_lines)
  for at, conflict in whole.conflicts { expected.append(conflict_lines(at + 1, conflict)) }
  lines = text.lines().map(line => line.words().list()).filter(words => not words.is_empty())
  expect lines[whole.sources.size + 1..lines.size - 1] == expected.map(line => line.words().list())
  for at, source in whole.sources {
    expect lines[at + 1][..2].join(" ") == "{source.name}: {source.records}"
  }

  expect lines[lines.size - 1].filter_map(word => word.to_int())
    == [whole.entries.sum(entry => entry.records.size), whole.entries.size, whole.conflicts.size]
}
