// Reads a source's CSV file into records.
import csv
import unicode
import ./cells { read_cell }
import ./rules { Field, Rule, Rules, Source, first_declared_field, source_field }
import ./values { Value }

pub data Record {
  name: Text,  // SOURCE:ID, or SOURCE:LINE if the source has no ids
  source: Size,
  cells: List<List<Value>>,  // the values of each field, with none for a gap
}

pub spec fn has_unique_names(all: [Record]) -> Bool {
  every left in 0..all.size {
    every right in 0..all.size { left == right or all[left].name != all[right].name }
  }
}

// How a file's columns lined up with the fields. The report shows this, because a misspelled column
// would otherwise quietly turn off the matches on its field.
pub data Coverage {
  record_count: Size,
  has_ids: Bool,
  missing_fields: List<Text>,
  unused_columns: List<Text>,
}

pub data DataError { line: Int, message: Text }

type Layout { id: Size?, fields: List<Size?> }

// Makes the column "Last Seen" and the field last_seen the same name.
fn column_key(name: Str) -> Text { values.text_key(name.replace("_", " ").replace("-", " ")) }

fn find_column(header: [Text], name: Str) -> Size? {
  key = column_key(name)
  if header.count(column => column_key(column) == key) > 1 {
    fail DataError { line: 1, message: "more than one column is named \"{name}\"" }
  }

  header.find_where(column => column_key(column) == key)
}

// Finds a column that the rules name. Its exact spelling tells it from others that are like it.
fn require_column(header: [Text], name: Str, advice: Str = "") -> Size {
  spelling = values.visible(name)
  found = if header.count(column => values.visible(column) == spelling) == 1 {
    header.find_where(column => values.visible(column) == spelling)
  } else {
    find_column(header, name)
  }

  found else fail DataError { line: 1, message: "no column is named \"{name}\"{advice}" }
}

fn first_veto_on(rules: Rules, field: Int) -> read Rule? {
  rules.vetoes.first_where(veto => veto.tests.any(test => test.field == field))
}

// Returns the end of a message that says that a column is missing, which a veto needs.
fn veto_advice(veto: Rule, source: Source, field_name: Str) -> Text {
  ", but the veto \"{veto.name}\" tests {field_name}. In source {source.name}, "
    + "write {field_name} from \"COLUMN\", or {field_name} absent if the file really lacks it"
}

spec fn are_within(columns: [Size?], header: [Text]) -> Bool {
  every column in columns {
    if column is some(at) { at < header.size }
  }
}

// Returns a column for each field that the rules give one with `from`.
fn named_columns(header: [Text], source: Source, rules: Rules) -> List<Size?> {
  claim if succeeds { are_within(result, header) }

  var columns = List<Size?>.filled(rules.fields.size, none)
  for field, name in source.columns {
    advice =
      first_veto_on(rules, field).map(veto => veto_advice(veto, source, rules.fields[field].name))
    columns[field] = require_column(header, name, advice else "")
  }

  columns
}

// Checks a field that the file does have a column for.
fn check_not_absent(source: Source, field: Size, name: Str) {
  if source.absent.has(field) {
    message = "the rules say that {name} is absent, but this file has a column for it"
    fail DataError { line: 1, message }
  }
}

// Gives each other field the column of its own name, unless the rules gave that to another field.
fn add_own_columns(edit columns: [Size?], header: [Text], source: Source, fields: [Field]) {
  claim if are_within(old columns, header) { are_within(columns, header) }

  var unassigned = List<Str>()
  for column, name in header {
    if not columns.has(column) { unassigned.push(name) }
  }

  for field in first_declared_field..fields.size {
    if columns[field] is not none { continue }
    name = fields[field].name
    if not unassigned.any(column => column_key(column) == column_key(name)) { continue }
    check_not_absent(source, field, name)
    columns[field] = find_column(header, name)
  }
}

// No veto goes without a column for one of its fields, unless the rules say that it's absent.
spec fn serves_vetoes(columns: [Size?], source: Source, rules: Rules) -> Bool {
  every veto in rules.vetoes {
    every test in veto.tests {
      if first_declared_field <= test.field < rules.fields.size {
        source.absent.has(test.field) or columns.get(test.field) is some(some(_))
      }
    }
  }
}

fn check_veto_columns(columns: [Size?], source: Source, rules: Rules) {
  claim if succeeds { serves_vetoes(columns, source, rules) }

  for field in first_declared_field..rules.fields.size {
    if columns[field] is not none or source.absent.has(field) { continue }
    veto = first_veto_on(rules, field) else continue
    name = rules.fields[field].name
    message = "there's no column for {name}{veto_advice(veto, source, name)}"
    fail DataError { line: 1, message }
  }
}

fn find_id_column(header: [Text], source: Source) -> Size? {
  name = source.id_column else return find_column(header, "id")
  require_column(header, name)
}

fn find_layout(header: [Text], source: Source, rules: Rules) -> Layout {
  claim if succeeds {
    serves_vetoes(result.fields, source, rules) and are_within(result.fields, header)
  }

  var columns = named_columns(header, source, rules)
  add_own_columns(edit columns, header, source, rules.fields)
  check_veto_columns(columns, source, rules)
  if columns.all(column => column is none) {
    fail DataError { line: 1, message: "none of the columns is a declared field" }
  }

  Layout { id: find_id_column(header, source), fields: columns }
}

fn Layout.coverage(self, header: [Text], fields: [Field], record_count: Size) -> Coverage {
  var missing_fields = List<Text>(), unused_columns = List<Text>()
  for field in first_declared_field..fields.size {
    if @fields[field] is none { missing_fields.push(fields[field].name) }
  }

  for column, name in header {
    if @id != column and not @fields.has(column) { unused_columns.push(name) }
  }

  Coverage { record_count, has_ids: @id is not none, missing_fields, unused_columns }
}

fn read_record(rules: Rules, source: Size, layout: Layout, row: [Text], line: Int) -> Record {
  source_name = rules.sources[source].name
  id: Text = if layout.id is some(column) { unicode.trim(row[column]) } else { "{line}" }
  if values.is_blank(id) { fail DataError { line, message: "this record has no id" } }

  var cells = List.filled(rules.fields.size, List<Value>())
  cells[source_field].push(Value { text: source_name, key: source_name })
  for index, field in rules.fields {
    column = layout.fields[index] else continue
    cells[index] = read_cell(field, row[column], source) catch e {
      fail DataError { line, message: "{field.name}: {e}" }
    }
  }

  Record { name: "{source_name}:{id}", source, cells }
}

fn add_rows(edit records: List<Record>, rules: Rules, source: Size, text: Str) -> Coverage {
  var reader = csv.named_reader(text, rules.sources[source].separator)
  layout = find_layout(reader.names, rules.sources[source], rules)
  var lines_by_name = Map<Text, Int>()
  while reader.next() {
    if reader.row.all(cell => values.is_blank(cell)) { continue }
    record = read_record(rules, source, layout, reader.row, reader.line)
    if lines_by_name.get(record.name) is some(earlier) {
      fail DataError { line: reader.line, message: "line {earlier} has the same id, {record.name}" }
    }

    lines_by_name[record.name] = reader.line
    records.push(record)
  }

  layout.coverage(reader.names, rules.fields, lines_by_name.size)
}

// Adds a record for each row of a source's file.
pub fn add_source(edit records: List<Record>, rules: Rules, source: Size, text: Str) -> Coverage {
  add_rows(edit records, rules, source, text) catch csv.ParseError(e) {
    fail DataError { line: e.line, message: "{e.kind.message()}" }
  }
}
