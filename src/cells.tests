// Tests each step of reading a cell, in order. cells_model.tests also compares strips and aliases
// with a slow model.
import random
import ./helpers { marked, unmarked }
import ./parser
import ./placeholders { Placeholders }
import ./rules { first_declared_field }
import ./values { Kind }

const a = 0
const b = 1

// Reads a cell of the field x, which has these options and statements, in source a or b.
fn read(options: Str, statements: Str, cell: Str, source: Size = a) -> List<Text> {
  parsed = parser.parse("field x: {options}\nsource a\nsource b\n{statements}")
  read_cell(parsed.fields[first_declared_field], cell, source).map(value => value.text)
}

// Lists and placeholders

test "a list is split, and placeholders are gaps" {
  expect read(`code, split "/", ignore "n/a"`, "", "m1 / m2//NA") == ["m1", "m2"]
}

test "a placeholder that has the separator is a gap among other values too" {
  options = `code, split "/", ignore "n/a"`
  expect read(options, "", "m1 / N/A") == ["m1"] and read(options, "", "N/A / N/A").is_empty()
}

test "a placeholder doesn't take the hosts after it for its domain" {
  expect read(`host, split ";", ignore "localhost"`, "", "localhost.localdomain;db1.example")
    == ["db1.example"]
}

test "a whole cell can be another spelling of a placeholder" {
  expect read(`code, split " ", ignore "NA"`, "", "n / a").is_empty()
}

test "an invisible character inside a separator doesn't join two values" {
  expect read(`split "; "`, "", "x\u{ad};\u{200b} \u{ad}y") == ["x\u{ad}", "\u{ad}y"]
}

test "a separator that's itself invisible still splits a list" {
  expect read("number, split \"\u{1f}\", ignore \"12\"", "", "1\u{1f}2") == ["1", "2"]
}

// Some of these have a separator in them, and one is the start of another.
const ignored: List<Text> = ["none", "N/A", "not known", "none, so far"]

fn field_with(kind: Kind, separator: Text?, texts: [Text]) -> Field {
  Field { name: "a", kind, separator, placeholders: Placeholders(kind, separator, texts) }
}

type Listed = value(u8) | placeholder(u8) | respelled(u8) | blank

fn Listed.written(self, kind: Kind) -> Text {
  match self {
    :value(n) if kind is :number => "{n}"
    :value(n) if kind is :date => "{2000 + Int(n)}-01-01"
    :value(0) => "N"  // This is only part of a placeholder.
    :value(n) => "v{n}.example"
    :respelled(0) if kind is :host => "none.example"
    :respelled(n) if kind is not :exact => ignored[n % 4].upper_ascii()
    :placeholder(n) | :respelled(n) => ignored[n % 4]
    :blank => " "
  }
}

test "a list gives just its values, wherever its placeholders are" (items: List<Listed>) {
  for kind in Kind.all {
    var expected = List<Text>()
    for item in items.filter(item => item is :value(_)) { expected.push_unique(item.written(kind)) }
    for separator in [";", "/", " ", ", "] {
      cell = items.map(item => item.written(kind)).join(separator)
      field = field_with(kind, separator, ignored)
      expect read_cell(field, cell).map(value => value.text) == expected
    }
  }
}

test "a cell reads the same wherever it has invisible characters" (picks: List<u8>, seed: u64) {
  pieces = ["1", "2026-03-01", "e\u{301}.y", "N/A", "none", ", so far", ";", "/", " ", "-", "."]
  cell = picks.first_items(6).map(pick => pieces[Int(pick) % pieces.size]).join("")
  var rng = random.new(seed)
  for kind in Kind.all {
    for separator in [none, some(";"), some("/"), some(" "), some(", "), some("--")] {
      plain = field_with(kind, separator.map(text => "{text}"), ignored)
      field = field_with(kind, plain.separator, ignored.map(each => marked(edit rng, each)))
      written = marked(edit rng, cell)
      expected = read_cell(plain, cell) catch _ {
        expect read_cell(field, written) fails values.InvalidValue { .. }
        continue
      }

      found = read_cell(field, written)
      expect found.all(value => written.contains(value.text))
      expect found.map(value => Value { ..value, text: unmarked(value.text).trim() }) == expected
    }
  }
}

// Each of these is one space.
const spaces: List<Text> = [" ", "\t", "\n", "\r\n", "\r\u{ad}\n", "\u{a0}", "\u{2028}", "\u{3000}"]

// Writes each space of a text as any kind of space.
fn respaced(edit rng: random.Rng, text: Str) -> Text {
  text.char_list()
    .map(char => if char == ' ' { spaces[rng.below(spaces.size)] } else { "{char}" })
    .join("")
}

test "a list has the same items whichever kind of space its separators have" (seed: u64) {
  pieces = ["1", "1,", "2026-03-01", "00:00:00Z", "x.y", "not", "known", "none", "so far", ""]
  var rng = random.new(seed)
  for kind in Kind.all {
    for separator in [" ", "  ", ", ", " / ", "\t "] {
      field = field_with(kind, separator, ignored + ["2026-03-01", "1, 1, "])
      items = List.filled_by(1 + rng.below(4), _ => pieces[rng.below(pieces.size)])
      var written: Text = items[0]
      for item in items[1..] { written.add(respaced(edit rng, separator) + item) }
      expected = read_cell(field, items.join(separator)) catch _ {
        expect read_cell(field, written) fails values.InvalidValue { .. }
        continue
      }

      expect read_cell(field, written) == expected
    }
  }
}

test "a separator needs as many spaces as it has, and any other character fits only itself" {
  space = each(spaces)
  expect values.split("a{space}b", "  ").size == 1
  expect values.split("a,b", ", ").size == 1
  for separator in ["\t", "\u{a0}", ";"] {
    expect values.split("a{space}b", separator).size == if space == separator { 2 } else { 1 }
  }
}

// Aliases and strips

test "a spelling becomes its alias's name, and so does another way to write the name" {
  alias = `alias x " laptop ": "Notebook", "Portable PC"`
  expect read("text", alias, each("NOTEBOOK", " portable  pc", "Laptop", "note\u{ad}book"))
    == ["laptop"]
  expect read("text", alias, "Notebook PC") == ["Notebook PC"]
}

test "spellings are compared by the field's kind" {
  expect read("exact", `alias x "A": "b"`, "b") == ["A"]
  expect read("exact", `alias x "A": "b"`, "B") == ["B"]
  expect read("code", `alias x "A-1": "B-2"`, "b 2") == ["A-1"]
  expect read("host", `alias x "db1": "old.north"`, each("OLD.south", "db1.south")) == ["db1"]
  expect read("number", `alias x "16": "16384"`, "016384") == ["16"]
  expect read("date", `alias x "2026-01-01": "1926-01-01"`, "1926-01-01T01:00:00+01:00")
    == ["2026-01-01"]
  expect read("number", `alias x "16": "16384"`, "many") fails values.InvalidValue { .. }
}

test "an alias can be for one source" {
  aliases = "alias x \"desktop\" in a: \"9\"\nalias x \"laptop\" in b: \"9\", \"10\""
  expect read("text", aliases, "9", a) == ["desktop"]
    and read("text", aliases, "9", b) == ["laptop"]
  expect read("text", aliases, "10", a) == ["10"]
}

test "an alias for every source covers those that are declared after it" {
  expect read("text", "alias x \"one\": \"1\"\nsource c", "1", 2) == ["one"]
}

test "the longest prefix is removed, and then the longest suffix of the rest, once each" {
  strips = each(
    "strip x: prefix \"S\", suffix \"R\"\nstrip x: prefix \"SN-\", suffix \"-R\"",
    "strip x: suffix \"-R\", prefix \"SN-\"\nstrip x in a: suffix \"R\", prefix \"S\"",
  )
  expect read("text", strips, "SN-200-R") == ["200"]
  expect read("text", strips, "SS1RR") == ["S1R"]
  expect read("text", strips, "1-R") == ["1"]
  expect read("text", `strip x: prefix "SN-", suffix "-R"`, "SN-R") == ["R"]
}

test "a strip can be for one source" {
  strip = `strip x in b: prefix "S"`
  expect read("code", strip, "S1", a) == ["S1"] and read("code", strip, "S1", b) == ["1"]
}

test "a prefix fits character by character, whatever the field's kind" {
  expect read("code", `strip x: prefix "SN-"`, "SN1") == ["SN1"]
  expect read("text", `strip x: prefix "a b"`, "a  b1") == ["a  b1"]
  expect read("text", `strip x: suffix " GB"`, "16GB") == ["16GB"]
  expect read("text", `strip x: prefix "ß"`, "ss1") == ["ss1"]
  expect read("text", `strip x: prefix "a", suffix " b"`, "a b").is_empty()
}

test "a label by itself is a gap, even if another strip fits part of it" {
  strips = `strip x: prefix "S", prefix "SN:\t ", suffix " south", suffix "SE"`
  cell = each("SN:", "south", "SN:south", "SN: \r\n south", "SN:SE", "SE")
  expect read(each("text", "number"), strips, cell).is_empty()
  expect read(`split " "`, `strip x: prefix "wlan0: "`, "wlan0: aa wlan0: ") == ["aa"]
}

test "the longest prefix still comes first where no space is missing" {
  expect read("text", `strip x: prefix "SN", prefix "SN-", suffix "-R"`, "SN-R") == ["R"]
}

test "case only counts in an exact field" {
  expect read("exact", `strip x: prefix "T-"`, "t-8") == ["t-8"]
  expect read("exact", `strip x: prefix "T-"`, "T-8") == ["8"]

  // The Kelvin sign takes three bytes, and the k that it fits takes one.
  expect read("text", `strip x: prefix "kÉ", suffix "Σ"`, "\u{212a}é\u{212a}Bς") == ["\u{212a}B"]
}

test "only a stripped value loses its invisible characters" {
  strip = "strip x: prefix \"S\u{ad}N\""
  expect read(each("text", "exact"), strip, "\u{200b} S\u{0}N 3\u{ad}0 \u{200b}") == ["30"]
  expect read("text", strip, " 3\u{ad}0") == ["3\u{ad}0"]
}

test "a gap isn't stripped, and what's left can be one" {
  strip = `strip x: prefix "N", prefix "CORP\\"`
  cell = each("N/A", "none", `CORP\`, `CORP\ `, `CORP\none`, `CORP\N/A`)
  expect read("{each(Kind.all).name}, ignore \"none\", ignore \"N/A\"", strip, cell).is_empty()
  expect read(`ignore "none"`, strip, `corp\None`).is_empty()
  expect read("code", strip, "N--").is_empty()
  expect read(`split "/", ignore "N/A"`, strip, "N1/N/A") == ["1"]
}

test "an alias is tried before the strips and after them, and its name is never stripped" {
  statements = """
    strip x: prefix "Microsoft "
    alias x "Microsoft Azure Linux": "Mariner"
    alias x "DOS": "Microsoft none"
    """
  cell = each("mariner", "Microsoft Mariner", "microsoft azure linux")
  expect read("text", statements, cell) == ["Microsoft Azure Linux"]
  expect read(`ignore "none"`, statements, "Microsoft none") == ["DOS"]
}

test "a number or a date only has to be good once it's stripped" {
  statements = "strip x: suffix \"GB\"\nalias x \"16\": \"15\""
  expect read("number", statements, each("16 gb", "15GB")) == ["16"]
  expect read("date", `strip x: prefix "on"`, "on 2026-01-02") == ["2026-01-02"]
  expect read("number", statements, "1.5 GB") fails values.InvalidValue { text: "1.5", .. }
}

test "a strip can uncover a placeholder that has the separator in it" {
  strip = `strip x: prefix "eth:", suffix "!"`
  options = `split "/", ignore "N/A", ignore "none"`
  expect read(options, strip, each("eth:N/A", "N/A!", "eth:N / eth:A")).is_empty()
  expect read(options, strip, "1/eth:N/A/eth:2") == ["1", "2"]
  expect read(options, strip, "eth:N/none/A") == ["N", "A"]
  expect read(`code, split "/", ignore "NA"`, strip, "eth:N/A").is_empty()
}

// These aren't the answers that a user would want. If one changes, so should README.md's limits.
test "the limits of lists are as README.md says" {
  label = `strip x: prefix "Wireless LAN: "`
  expect read(`split " "`, label, "Wireless LAN: aa") == ["Wireless", "LAN:", "aa"]
  expect read(`split " ", ignore "Wireless LAN:"`, label, "Wireless LAN: aa") == ["aa"]
  expect read(`code, split ",", ignore "12"`, "", "1,2").is_empty()
  expect read(`code, split "/", ignore "n.a."`, "", "a1/N/A") == ["a1", "N", "A"]

  strip = `strip x: prefix "eth:"`
  expect read(`split "/", ignore "N/A"`, strip, "N/eth:/A") == ["N", "A"]
  expect read(`split ";", ignore "x;"`, strip, "eth:x") == ["x"]
  expect read(`split ";", ignore "x;"`, strip, "eth:x;y") == ["y"]
}

// Repeated values

test "a value that a cell repeats counts once, so it gets one vote" {
  expect read(`code, split "/", ignore "n/a"`, "", "m-1/m2/M1") == ["m-1", "m2"]
}

test "items that become one value count once" {
  expect read(`split ";"`, `alias x "one": "1"`, "2; 1; ONE; 3") == ["2", "one", "3"]
}
