// What a rules file says. Fields and sources are referred to by their positions in `Rules`.
import csv
import unicode
import ./placeholders { Placeholders }
import ./spellings { Spellings }
import ./tokens { Position }
import ./values { InvalidValue, Kind, Value }

// A way to choose among the values that an entry's records give for a field.
pub type Preference =
  | from(source: Size)
  | highest(field: Size)  // from the record that has the highest number or latest date in `field`
  | lowest(field: Size)
  | longest
  | commonest

pub data Field {
  name: Text,
  kind: Kind = :text,
  separator: Text? = none,             // splits a cell that lists several values
  preferences: List<Preference> = [],  // Each one breaks the ties that those before it leave.
  keeps_all: Bool = false,             // whether the field can end up with several values
  placeholders: Placeholders = Placeholders(:text, none, []),
  spellings: Spellings = Spellings(),
}

// Returns what the source's aliases and strips make of an item, or none if they leave it alone.
fn Field.replacement(self, item: Str, from: Size?) -> Text? {
  source = try from
  if @spellings.aliased(@kind, source, item) is some(name) { return name }
  rest = try @spellings.stripped(@kind, source, item)
  if @placeholders.has(rest) { rest } else { @spellings.aliased(@kind, source, rest) else rest }
}

// Returns a list's items with their replacements made, or no items if that can't uncover anything.
fn Field.replaced_list(self, items: [Str], source: Size?) -> List<Text> {
  if items.size < 2 or @placeholders.is_empty() { return [] }
  if items.all(item => @replacement(item, source) is none) { return [] }
  items.map(item => @replacement(item, source) else item)
}

// Returns the parts of a cell that are to be read as values, which leaves out its placeholders.
fn Field.items(self, cell: Str, source: Size?) -> List<Str> {
  separator = @separator else return if @placeholders.has(cell) { [] } else { [cell] }

  // The whole cell may be another spelling of a placeholder, as "N/A" is of the code "NA". But a
  // list of hosts can't be read as one host, since all after its first dot would be the domain. And
  // only a code ignores its separators, so an invisible one mustn't turn 1 and 2 into 12.
  is_read_whole = @kind is :code or not (@kind is :host or values.has_invisible(separator))
  parts = values.split(cell, separator)
  if is_read_whole and @placeholders.has(parts.join(separator)) { return [] }

  listed = parts.filter(item => not values.is_blank(item))

  // Replacing can uncover a placeholder that takes up several items, as in "eth:N/A".
  texts = @replaced_list(listed, source)
  replaced = texts.map(text => text[..])
  if is_read_whole and not replaced.is_empty() and @placeholders.has(replaced.join(separator)) {
    return []
  }

  var items = List<Str>(), at = 0
  while at < listed.size {
    var length = @placeholders.length_at(listed[at..])
    if length == 0 and not replaced.is_empty() { length = @placeholders.length_at(replaced[at..]) }

    if length == 0 { items.push(listed[at]) }
    at += max(length, 1)
  }

  items
}

fn Field.read_item(self, item: Str, source: Size?) -> Value? {
  // What the record wrote is never lost, and is only kept beside the value if the two differ.
  claim if succeeds and result is some(value) {
    (value.written else value.text) == unicode.trim(item) and value.written != value.text
  }

  text = @replacement(item, source) else return values.read_value(@kind, item)
  if @placeholders.has(text) { return none }
  written: Text = unicode.trim(item)
  value = try (values.read_value(@kind, text) catch e { fail InvalidValue { ..e, written } })
  if value.text == written { value } else { Value { ..value, written } }
}

// Returns the values in a cell of this source, each once. A value that the rules themselves write
// has no source, so nothing in it is replaced.
pub fn Field.read_cell(self, cell: Str, source: Size? = none) -> List<Value> {
  // No value gets two votes from one record, however many of its spellings the cell lists.
  claim if succeeds {
    every later in 0..result.size {
      every earlier in 0..later { result[earlier].key != result[later].key }
    }
  }

  var found = List<Value>(), keys = Set<Text>()
  for item in @items(cell, source) {
    invariant every value in found { keys.has(value.key) }

    if @read_item(item, source) is some(value) and keys.add(value.key) { found.push(value) }
  }

  found
}

pub data Source {
  name: Text,
  file: Text,  // the end of the file's path
  separator: csv.Separator = ',',
  id_column: Text? = none,
  columns: Map<Int, Text> = Map(),  // for each field whose column has another name
  absent: List<Size> = [],          // the fields that the rules say have no column
}

// What a test asks of two records' values. A gap is neither the same as a value nor different.
pub type Check = same | different | both(Value) | either(Value)

pub data Test {
  field: Size,
  check: Check,
  value_at: Position? = none,  // where the rules write the value after `is`
}

// A match or a veto, which applies when all of its tests pass. A match has at least one `same` test
// and no `different` test, so entries that match still do after they've grown.
pub data Rule { name: Text, tests: List<Test> }

// Every record has this field, which holds the name of its source, so that rules can test it.
pub const source_field = 0

// A decision gives its records a value of its own in one of these fields. It then takes effect
// through an ordinary match or veto on that field, and so shows up in the evidence.
pub const together_field = 1
pub const apart_field = 2

pub const first_declared_field = 3

pub const together_match = Rule {
  name: "together",
  tests: [Test { field: together_field, check: :same }],
}

pub const apart_veto = Rule { name: "apart", tests: [Test { field: apart_field, check: :same }] }

// A record, as a rules file names it.
pub data Reference {
  source: Size,
  name: Text,
  at: Position,
  may_be_cut_short: Bool,  // The id isn't in quotes, and a comment follows it.
}

// A person's answer to a conflict: these records are one thing, or are all different things.
pub data Decision { field: Size, line: Int, records: List<Reference> }

// A person's `choose`: the entry that ends up with this record keeps this value in this field.
pub data Chosen { field: Size, value: Value, record: Reference, at: Position }

pub data Rules {
  fields: List<Field>,
  sources: List<Source> = [],
  matches: List<Rule> = [],  // the strongest first
  vetoes: List<Rule> = [],
  decisions: List<Decision> = [],
  chosen: List<Chosen> = [],
}

pub fn Rules.new() -> Rules {
  decision = Field { name: "manual decision" }  // No rule can name this, since it has a space.
  Rules { fields: [Field { name: "source", kind: :exact }, decision, decision] }
}

// Returns a preference as it's written in a rules file.
pub fn Rules.preference_text(self, preference: Preference) -> Text {
  match preference {
    :from(source) => "from {@sources[source].name}"
    :highest(field) if @fields[field].kind is :date => "latest {@fields[field].name}"
    :highest(field) => "highest {@fields[field].name}"
    :lowest(field) if @fields[field].kind is :date => "earliest {@fields[field].name}"
    :lowest(field) => "lowest {@fields[field].name}"
    :longest => "longest"
    :commonest => "commonest"
  }
}

// Returns a test as it's written in a rules file.
pub fn Rules.test_text(self, test: Test) -> Text {
  name = @fields[test.field].name
  match test.check {
    :same => "same {name}"
    :different => "different {name}"
    :both(value) => "both {name} is \"{value.text}\""
    :either(value) => "either {name} is \"{value.text}\""
  }
}
