// What a rules file says. Fields and sources are referred to by their positions in `Rules`.
import csv
import ./placeholders { Placeholders }
import ./spellings { Spellings }
import ./tokens { Position }
import ./values { Kind, Value }

// A way to rank the values that an entry's records give for a field.
pub type Preference =
  | from(source: Size)
  | highest(field: Size)  // from the record that has the highest number or latest date in `field`
  | lowest(field: Size)
  | longest
  | commonest

pub data Field {
  name: Text,
  kind: Kind = :text,
  separator: Text? = none,             // splits a cell that lists several values
  preferences: List<Preference> = [],  // Each one breaks the ties that those before it leave.
  keeps_all: Bool = false,             // whether the field can end up with several values
  placeholders: Placeholders = Placeholders(:text, none, []),
  spellings: Spellings = Spellings(),
}

pub data Source {
  name: Text,
  file: Text,  // the end of the file's path
  separator: csv.Separator = ',',
  id_column: Text? = none,
  columns: Map<Int, Text> = Map(),  // for each field whose column has another name
  absent: List<Size> = [],          // the fields that the rules say have no column
}

// What a test asks of two records' values. A gap is neither the same as a value nor different.
pub type Check = same | different | both(Value) | either(Value)

pub data Test {
  field: Size,
  check: Check,
  value_at: Position? = none,  // where the rules write the value after `is`
}

// A match or a veto, which applies when all of its tests pass. A match has at least one `same` test
// and no `different` test, so entries that match still do after they've grown.
pub data Rule { name: Text, tests: List<Test> }

// Every record has this field, which holds the name of its source, so that rules can test it.
pub const source_field = 0

// A decision gives its records a value of its own in one of these fields. It then takes effect
// through an ordinary match or veto on that field, and so shows up in the evidence.
pub const together_field = 1
pub const apart_field = 2

pub const first_declared_field = 3

pub const together_match = Rule {
  name: "together",
  tests: [Test { field: together_field, check: :same }],
}

pub const apart_veto = Rule { name: "apart", tests: [Test { field: apart_field, check: :same }] }

// A record, as a rules file names it.
pub data Reference {
  source: Size,
  name: Text,
  at: Position,
  may_be_cut_short: Bool,  // The id isn't in quotes, and a comment follows it.
}

// A person's answer to a conflict: these records are one thing, or are all different things.
pub data Decision { field: Size, line: Int, records: List<Reference> }

// A `choose` statement: the entry that ends up with this record keeps this value in this field.
pub data Choice { field: Size, value: Value, record: Reference, at: Position }

pub data Rules {
  fields: List<Field>,
  sources: List<Source> = [],
  matches: List<Rule> = [],  // the strongest first
  vetoes: List<Rule> = [],
  decisions: List<Decision> = [],
  choices: List<Choice> = [],
}

pub fn Rules.new() -> Rules {
  decision = Field { name: "manual decision" }  // No rule can name this, since it has a space.
  Rules { fields: [Field { name: "source", kind: :exact }, decision, decision] }
}

// Returns a preference as it's written in a rules file.
pub fn Rules.preference_text(self, preference: Preference) -> Text {
  match preference {
    :from(source) => "from {@sources[source].name}"
    :highest(field) if @fields[field].kind is :date => "latest {@fields[field].name}"
    :highest(field) => "highest {@fields[field].name}"
    :lowest(field) if @fields[field].kind is :date => "earliest {@fields[field].name}"
    :lowest(field) => "lowest {@fields[field].name}"
    :longest => "longest"
    :commonest => "commonest"
  }
}

// Returns a test as it's written in a rules file.
pub fn Rules.test_text(self, test: Test) -> Text {
  name = @fields[test.field].name
  match test.check {
    :same => "same {name}"
    :different => "different {name}"
    :both(value) => "both {name} is \"{value.text}\""
    :either(value) => "either {name} is \"{value.text}\""
  }
}
