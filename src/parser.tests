const declarations = "field serial: code\nfield seen: date\nsource north\n"

// Returns the mistake in a statement that follows the declarations, with its column.
fn problem(statement: Str) -> Text {
  _ = parse(declarations + statement) catch e { return "{e.at.column}: {e.message}" }
  "no problem"
}

test "a field has a kind, a separator and placeholders" {
  rules = parse("field owner\nfield mac: code, split \";\", ignore \"n/a\", ignore \"?\"\nsource a")
  expect rules.fields[first_declared_field..] == [
    Field { name: "owner", kind: :text },
    Field {
      name: "mac",
      kind: :code,
      separator: ";",
      placeholders: Placeholders(:code, ";", ["n/a", "?"]),
      keeps_all: true,
    },
  ]
}

test "a field's options can come in any order" {
  expect parse("field mac: ignore \"n/a\", split \"/\", code\nsource a")
    == parse("field mac: code, split \"/\", ignore \"n/a\"\nsource a")
}

test "a source has a file, a separator and columns" {
  rules =
    parse(declarations + `source south in "s.tsv" split "\t": id from "Tag", serial from "SN"`)
  expect rules.sources == [
    Source { name: "north", file: "north.csv" },
    Source {
      name: "south",
      file: "s.tsv",
      separator: '\t',
      id_column: "Tag",
      columns: Map.of_pairs([(first_declared_field, "SN")]),
    },
  ]
}

test "a source can list the fields that it lacks" {
  source = parse(declarations + `source scan: seen absent, id from "Tag", serial absent`).sources[1]
  expect source.absent == [first_declared_field + 1, first_declared_field]
  expect source.id_column == "Tag" and source.columns.is_empty()
}

test "mistakes with absent" {
  expect problem("source a: id absent") == "11: only a declared field can be absent"
  expect problem("source a: source absent") == "11: source is built in, and can't be changed"
  expect problem("source a: owner absent") == "11: no field named owner is declared above"
  expect problem(`source a: seen from "x", seen absent`) == "26: seen already has a column"
  expect problem("source a: seen absent, seen " + each("absent", `from "x"`))
    == "24: seen is already listed as absent"
  expect problem("source a: seen missing") == `16: expected from or absent, but found "missing"`
}

test "mistakes in fields" {
  expect problem("field serial") == "7: the name serial is already in use"
  expect problem("field id") == "7: the name id is already in use"
  expect problem("field source") == "7: the name source is already in use"
  expect problem("field a: word")
    == "10: expected text, exact, code, host, number, date, split or ignore"
  expect problem("field a: code, date") == "16: this field already has a kind"
  expect problem(`field a: split ""`) == "16: a separator can't be empty"
  expect problem(`field a: split ";", split ","`) == "27: this field already has a separator"
  expect problem("field a code") == `9: expected the end of the statement, but found "code"`
}

test "mistakes in sources" {
  expect problem("source north") == "8: the name north is already in use"
  expect problem(`source a: owner from "x"`) == "11: no field named owner is declared above"
  expect problem(`source a: source from "x"`) == "11: source is built in, and can't be changed"
  expect problem(`source a: id from "x", id from "y"`) == "24: id already has a column"
  expect problem(`source a: seen from "x", seen from "y"`) == "26: seen already has a column"
  expect problem(`source a split ";;"`)
    == "16: a separator has to be one ASCII character, and not a quote"
  expect parse("field a") fails RuleError { message: "the rules declare no source", .. }
}

test "matches and vetoes are lists of tests" {
  rules = parse(
    declarations + """
      match "a": same serial
        and both source is "north"
      veto "b": different seen and either serial is "X-1"
      """
  )

  north = Value { text: "north", key: "north" }
  expect rules.matches == [
    Rule {
      name: "a",
      tests: [
        Test { field: first_declared_field, check: :same },
        Test {
          field: source_field,
          check: :both(north),
          value_at: Position { line: 5, column: 22 },
        },
      ],
    },
  ]
  expect rules.vetoes.map(veto => veto.tests.map(test => test.check))
    == [[:different, :either(Value { text: "X-1", key: "x1" })]]
}

test "mistakes in matches and vetoes" {
  expect problem(`match a: same serial`)
    == `7: expected a name for the rule in quotes, but found "a"`
  expect problem(`match "a": same owner`) == "17: no field named owner is declared above"
  expect problem(`match "a": different serial`) == "12: only a veto can test for a difference"
  expect problem(`match "a": both serial is "x"`) == `7: a match needs at least one "same" test`
  expect problem(`veto "a": equal serial`) == "11: expected same, different, both or either"
  expect problem(`veto "a": same serial and`) == "26: expected same, different, both or either"
  expect problem("veto \"a\": same seen\nveto \"a\": same seen") == "6: this name is already in use"
}

test "a test that could never pass is refused" {
  expect problem(`veto "a": both source is "North"`)
    == "26: no source named North is declared above"
  expect problem(`veto "a": both seen is "soon"`).starts_with(`24: "soon" isn't a date`)
  expect problem(`veto "a": both serial is "-"`)
    == "26: this counts as a gap in serial, so no record has it"
  expect problem("field os: ignore \"none\"\nveto \"a\": both os is \"None\"")
    == "22: this counts as a gap in os, so no record has it"
}

test "a test can name a source with an invisible character in it" {
  veto = parse(declarations + "veto \"a\": both source is \"north\u{200b}\"").vetoes[0]
  expect veto.tests[0].check == :both(Value { text: "north\u{200b}", key: "north" })
}

test "a test for a list of values is refused, since it could never pass" {
  expect problem("field tags: split \";\"\nveto \"a\": either tags is \"loaner;spare\"")
    == "26: this is a list in tags, but a test is for one value"
}

test "a keep rule gives its preferences to each of its fields" {
  written = "from north, latest seen, earliest seen, highest n, lowest n, longest, commonest"
  rules = parse("{declarations}field n: number\nkeep serial, n: {written}\nkeep seen: all")
  [serial, seen, n] = rules.fields[first_declared_field..] else panic("three are declared")
  expect serial.preferences.map(each => rules.preference_text(each)).join(", ") == written
  expect n.preferences == serial.preferences and not n.keeps_all
  expect seen.preferences.is_empty() and seen.keeps_all
}

test "mistakes in keep rules" {
  expect problem("keep serial: from south") == "19: no source named south is declared above"
  expect problem("keep serial: highest seen") == "22: seen isn't a single number"
  expect problem("field days: date, split \";\"\nkeep serial: latest days")
    == "21: days isn't a single date"
  expect problem("keep seen: all\nkeep seen: longest") == "6: seen already has a keep rule"
  expect problem("keep seen: all, longest")
    == `15: expected the end of the statement, but found ","`
  expect problem("keep source: all") == "6: source is built in, and can't be changed"
  expect problem("keep seen: best").starts_with("12: expected from, latest,")
}

test "mistakes in decisions" {
  expect problem("together north:1") == `17: expected ","`
  expect problem("apart north:1, south:2") == "16: no source named south is declared above"
  expect problem(`apart north:1, north:"1"`) == "16: north:1 is listed twice"
  expect problem("merge north:1").starts_with("1: expected field, source, match, veto, keep,")
}

test "mistakes in a strip" {
  expect problem(`strip source: prefix "a"`) == "7: source is built in, and can't be changed"
  expect problem(`strip id: prefix "a"`) == "7: no field named id is declared above"
  expect problem(`strip serial in south: prefix "a"`)
    == "17: no source named south is declared above"
  expect problem("strip serial:") == "14: expected prefix or suffix"
  expect problem(`strip serial: infix "a"`) == "15: expected prefix or suffix"
  (end, blank) = (each("prefix", "suffix"), each("", " ", "\u{200b}\t"))
  expect problem("strip serial: {end} \"{blank}\"") == "22: a {end} can't be blank"
}

test "mistakes in an alias" {
  expect problem(`alias source "a": "b"`) == "7: source is built in, and can't be changed"
  expect problem(`alias id "a": "b"`) == "7: no field named id is declared above"
  expect problem(`alias serial "a" in south: "b"`) == "21: no source named south is declared above"
  expect problem(`alias serial "a"`) == `17: expected ":"`
  expect problem(`alias serial "a": "b",`) == "23: expected a spelling in quotes"
  expect problem(`alias serial "-": "b"`)
    == "14: this counts as a gap in serial, so no record has it"
  expect problem(`alias serial "a": " "`)
    == "19: this counts as a gap in serial, so no record has it"
  expect problem(`alias seen "soon": "2026-01-01"`).starts_with(`12: "soon" isn't a date`)
  expect problem(`alias seen "2026-01-01": "soon"`).starts_with(`26: "soon" isn't a date`)
  expect problem("field tags: split \";\"\nalias tags \"a;b\": \"c\"")
    == "12: this is a list in tags, but an alias is for one value"
  expect problem("field tags: split \";\"\nalias tags \"a\": \"b;c\"")
    == "17: this is a list in tags, but an alias is for one value"
}

// Returns the mistake in two aliases of serial, which are on lines 5 and 6.
fn clash(earlier: Str, later: Str) -> Text {
  _ = parse("{declarations}source south\nalias serial {earlier}\nalias serial {later}") catch e {
    return "{e.at.line}: {e.message}"
  }

  "no problem"
}

test "two aliases that apply to one source can't share a spelling" {
  (one, other) = each(("", ""), ("", " in north"), (" in south", ""), (" in south", " in south"))
  (name, spelling) = each(("c", "B-"), ("b", "c"), ("c", "a"), ("A", "c"), ("a ", "c"))
  expect clash("\"a\"{one}: \"b\"", "\"{name}\"{other}: \"{spelling}\"")
    == `6: line 5 already makes this a spelling of "a"`
}

test "aliases can share a spelling if they have one name, or no source in common" {
  expect clash(`"a": "b", "B", "A"`, each(`"a": "b", "c"`, `"a" in north: "b"`)) == "no problem"
  expect clash(`"a" in north: "b"`, each(`"c" in south: "b"`, `"b" in south: "a"`)) == "no problem"
}

test "a test for a value that a strip or an alias would change is refused, wherever they are" {
  (statement, test, becomes) = each(
    (`alias serial "b" in south: "A-1"`, `serial is "a1"`, `"a1" becomes "b"`),
    (`strip serial in south: prefix "a"`, `serial is "a1"`, `"a1" becomes "1"`),
    (`strip serial in south: prefix "a"`, `serial is "a-"`, `"a-" becomes a gap`),
    (
      `strip seen in south: suffix "-01"`,
      `seen is "2026-01-01"`,
      "\"2026-01-01\" becomes \"2026-01\", which isn't {Kind.date.expected}",
    ),
  )
  rule = "{each("match", "veto")} \"a\": same seen\n  and {each("both", "either")} {test}"
  (lines, line) =
    each(("{rule}\nsource south\n{statement}", 5), ("source south\n{statement}\n{rule}", 7))
  _ = parse(declarations + lines) catch e {
    expect e.at.line == line and e.message == "in south, {becomes}, so this test would miss it"
    return
  }

  panic("it was accepted")
}

test "a test can be for a value that stays the same value" {
  statement = each(
    `alias serial "A-1": "b"`,
    `strip serial: suffix "-"`,
    "strip serial: prefix \"a\"\nalias serial \"a1\": \"b\"",
    `strip seen: prefix "a"`,
  )
  expect problem("veto \"a\": both serial is \"a1-\"\n{statement}") == "no problem"
}

test "mistakes in a choice" {
  expect problem(`choose source "north" for north:1`)
    == "8: source is built in, and can't be changed"
  expect problem(`choose id "1" for north:1`) == "8: no field named id is declared above"
  expect problem("choose os \"a\" for north:1\nfield os")
    == "8: no field named os is declared above"
  expect problem(`choose serial a for north:1`) == `15: expected a value in quotes, but found "a"`
  expect problem(`choose serial "a" north:1`) == `19: expected "for", but found "north"`
  expect problem(`choose serial "a" for south:1`) == "23: no source named south is declared above"
  expect problem(`choose serial "a" for north:1, north:2`)
    == `30: expected the end of the statement, but found ","`
  expect problem(
    "field os: ignore \"none\"\nchoose os \"{each("", " \u{200b}", "None")}\" for north:1"
  ) == "11: this counts as a gap in os, so no record has it"
  expect problem(`choose seen "soon" for north:1`).starts_with(`13: "soon" isn't a date`)
  expect problem("field n: number\nstrip n: suffix \"GB\"\nchoose n \"16GB\" for north:1")
    == `10: "16GB" isn't a whole number`
}

test "a value can't be chosen in a field that keeps several" {
  choice = `choose os "a" for north:1`
  lines = each(
    "field os: split \";\"\n{choice}",
    "field os\nkeep os: all\n{choice}",
    "field os\n{choice}\nkeep seen, os: longest, all",
  )
  expect problem(lines) == "8: os keeps several values, so one can't be chosen"
}
