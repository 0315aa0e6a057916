// Writes the inventory as a table, with a row for each entry. It has no history or conflicts.
import csv
import ./report { Entry, Report }

// The columns that aren't fields have a space in their names, which no field can have.
fn header(fields: [Text]) -> List<Text> {
  var cells: List<Text> = ["entry number", "source records"]
  for name in fields { cells.extend([name, "{name} from"]) }
  cells.push("disputed fields")
  cells
}

fn quote(text: Str) -> Text { `"` + text.replace(`"`, `""`) + `"` }

// Puts several items in one cell. An item that has a semicolon is quoted, or it would read as two,
// and the values after it would no longer line up with their records.
fn list_cell(items: [Text]) -> Text {
  if items is [only] { return only }
  items
    .map(item => if item.has(';') or item.starts_with(`"`) { quote(item) } else { item })
    .join("; ")
}

fn row(fields: [Text], entry: Entry) -> List<Text> {
  var cells: List<Text> = ["{entry.number}", list_cell(entry.records)]
  for name in fields {
    kept = entry.fields.first_where(field => field.name == name)?.kept else []
    cells.push(list_cell(kept.map(each => each.value)))
    cells.push(list_cell(kept.map(each => each.record)))
  }

  disputed = entry.fields.filter(field => not field.disputed.is_empty())
  cells.push(disputed.map(field => field.name).join("; "))
  cells
}

pub fn write(whole: Report) -> Text {
  var writer = csv.Writer.for_people(',', line_ending: :lf)
  writer.write_row(header(whole.fields))
  for entry in whole.entries { writer.write_row(row(whole.fields, entry)) }
  writer.take_text()
}
