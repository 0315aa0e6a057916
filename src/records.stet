// Reads a source's CSV file into records.
import csv
import unicode
import ./cells { read_cell }
import ./rules { Field, Rules, Source, first_declared_field, source_field }
import ./values { Value }

pub data Record {
  name: Text,  // SOURCE:ID, or SOURCE:LINE if the source has no ids
  source: Size,
  cells: List<List<Value>>,  // the values of each field, with none for a gap
}

pub spec fn has_unique_names(all: [Record]) -> Bool {
  every left in 0..all.size {
    every right in 0..all.size { left == right or all[left].name != all[right].name }
  }
}

// How a file's columns lined up with the fields. The report shows this, because a misspelled column
// would otherwise quietly turn off the matches on its field.
pub data Coverage {
  record_count: Size,
  has_ids: Bool,
  missing_fields: List<Text>,
  unused_columns: List<Text>,
}

pub data DataError { line: Int, message: Text }

type Layout { id: Size?, fields: List<Size?> }

// Makes the column "Last Seen" and the field last_seen the same name.
fn column_key(name: Str) -> Text { values.text_key(name.replace("_", " ").replace("-", " ")) }

fn find_column(header: [Text], name: Str) -> Size? {
  key = column_key(name)
  if header.count(column => column_key(column) == key) > 1 {
    fail DataError { line: 1, message: "more than one column is named \"{name}\"" }
  }

  header.find_where(column => column_key(column) == key)
}

// Finds a column that the rules name. Its exact spelling tells it from others that are like it.
fn require_column(header: [Text], name: Str, advice: Str = "") -> Size {
  spelling = values.visible(name)
  found = if header.count(column => values.visible(column) == spelling) == 1 {
    header.find_where(column => values.visible(column) == spelling)
  } else {
    find_column(header, name)
  }

  found else fail DataError { line: 1, message: "no column is named \"{name}\"{advice}" }
}

// If a veto tests this field, returns the end of a message that says that its column is missing.
fn veto_advice(rules: Rules, source: Source, field: Int) -> Text? {
  veto = try rules.vetoes.first_where(veto => veto.tests.any(test => test.field == field))
  name = rules.fields[field].name
  ", but the veto \"{veto.name}\" tests {name}. In source {source.name}, "
    + "write {name} from \"COLUMN\", or {name} absent if the file really lacks it"
}

spec fn are_within(columns: [Size?], header: [Text]) -> Bool {
  every column in columns {
    if column is some(at) { at < header.size }
  }
}

fn find_layout(header: [Text], source: Source, rules: Rules) -> Layout {
  // No veto goes without a column for one of its fields, unless the rules say that it's absent.
  claim if succeeds {
    every veto in rules.vetoes {
      every test in veto.tests {
        if first_declared_field <= test.field < rules.fields.size {
          source.absent.has(test.field)
            or (result.fields.get(test.field) is some(some(column)) and column < header.size)
        }
      }
    }
  }

  fields = rules.fields
  var columns = List<Size?>.filled(fields.size, none)
  for field, name in source.columns {
    invariant are_within(columns, header)

    columns[field] = require_column(header, name, veto_advice(rules, source, field) else "")
  }

  // Any other field takes the column of its own name, unless the rules gave that to another field.
  var unassigned = List<Str>()
  for column, name in header {
    if not columns.has(column) { unassigned.push(name) }
  }

  for field in first_declared_field..fields.size {
    invariant are_within(columns, header)

    if columns[field] is not none { continue }
    name = fields[field].name
    if not unassigned.any(column => column_key(column) == column_key(name)) { continue }
    if source.absent.has(field) {
      message = "the rules say that {name} is absent, but this file has a column for it"
      fail DataError { line: 1, message }
    }

    columns[field] = find_column(header, name)
  }

  for field in first_declared_field..fields.size {
    if columns[field] is not none or source.absent.has(field) { continue }
    if veto_advice(rules, source, field) is some(advice) {
      fail DataError { line: 1, message: "there's no column for {fields[field].name}{advice}" }
    }
  }

  if columns.all(column => column is none) {
    fail DataError { line: 1, message: "none of the columns is a declared field" }
  }

  id = if source.id_column is some(name) {
    require_column(header, name)
  } else {
    find_column(header, "id")
  }

  Layout { id, fields: columns }
}

fn Layout.coverage(self, header: [Text], fields: [Field], record_count: Size) -> Coverage {
  var missing_fields = List<Text>(), unused_columns = List<Text>()
  for field in first_declared_field..fields.size {
    if @fields[field] is none { missing_fields.push(fields[field].name) }
  }

  for column, name in header {
    if @id != column and not @fields.has(column) { unused_columns.push(name) }
  }

  Coverage { record_count, has_ids: @id is not none, missing_fields, unused_columns }
}

fn read_record(rules: Rules, source: Size, layout: Layout, row: [Text], line: Int) -> Record {
  source_name = rules.sources[source].name
  id: Text = if layout.id is some(column) { unicode.trim(row[column]) } else { "{line}" }
  if values.is_blank(id) { fail DataError { line, message: "this record has no id" } }

  var cells = List.filled(rules.fields.size, List<Value>())
  cells[source_field].push(Value { text: source_name, key: source_name })
  for index, field in rules.fields {
    column = layout.fields[index] else continue
    cells[index] = read_cell(field, row[column], source) catch e {
      fail DataError { line, message: "{field.name}: {e}" }
    }
  }

  Record { name: "{source_name}:{id}", source, cells }
}

fn add_rows(edit records: List<Record>, rules: Rules, source: Size, text: Str) -> Coverage {
  var reader = csv.named_reader(text, rules.sources[source].separator)
  layout = find_layout(reader.names, rules.sources[source], rules)
  var lines_by_name = Map<Text, Int>()
  while reader.next() {
    if reader.row.all(cell => values.is_blank(cell)) { continue }
    record = read_record(rules, source, layout, reader.row, reader.line)
    if lines_by_name.get(record.name) is some(earlier) {
      fail DataError { line: reader.line, message: "line {earlier} has the same id, {record.name}" }
    }

    lines_by_name[record.name] = reader.line
    records.push(record)
  }

  layout.coverage(reader.names, rules.fields, lines_by_name.size)
}

// Adds a record for each row of a source's file.
pub fn add_source(edit records: List<Record>, rules: Rules, source: Size, text: Str) -> Coverage {
  add_rows(edit records, rules, source, text) catch csv.ParseError(e) {
    fail DataError { line: e.line, message: "{e.kind.message()}" }
  }
}
