import ./parser
import ./rules { first_declared_field }

const a = 0
const b = 1

// Reads a cell of the field x, which has these options and statements, in source a or b.
fn read(options: Str, statements: Str, cell: Str, source: Size = a) -> List<Text> {
  parsed = parser.parse("field x: {options}\nsource a\nsource b\n{statements}")
  parsed.fields[first_declared_field].read_cell(cell, source).map(value => value.text)
}

test "a spelling becomes its alias's name, and so does another way to write the name" {
  alias = `alias x " laptop ": "Notebook", "Portable PC"`
  expect read("text", alias, each("NOTEBOOK", " portable  pc", "Laptop", "note\u{ad}book"))
    == ["laptop"]
  expect read("text", alias, "Notebook PC") == ["Notebook PC"]
}

test "spellings are compared by the field's kind" {
  expect read("exact", `alias x "A": "b"`, "b") == ["A"]
  expect read("exact", `alias x "A": "b"`, "B") == ["B"]
  expect read("code", `alias x "A-1": "B-2"`, "b 2") == ["A-1"]
  expect read("host", `alias x "db1": "old.north"`, each("OLD.south", "db1.south")) == ["db1"]
  expect read("number", `alias x "16": "16384"`, "016384") == ["16"]
  expect read("date", `alias x "2026-01-01": "1926-01-01"`, "1926-01-01T01:00:00+01:00")
    == ["2026-01-01"]
  expect read("number", `alias x "16": "16384"`, "many") fails values.InvalidValue { .. }
}

test "an alias can be for one source" {
  aliases = "alias x \"desktop\" in a: \"9\"\nalias x \"laptop\" in b: \"9\", \"10\""
  expect read("text", aliases, "9", a) == ["desktop"]
    and read("text", aliases, "9", b) == ["laptop"]
  expect read("text", aliases, "10", a) == ["10"]
}

test "an alias for every source covers those that are declared after it" {
  expect read("text", "alias x \"one\": \"1\"\nsource c", "1", 2) == ["one"]
}

test "items that become one value count once" {
  expect read(`split ";"`, `alias x "one": "1"`, "2; 1; ONE; 3") == ["2", "one", "3"]
}
