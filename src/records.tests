import random
import ./parser
import ./placeholders { Placeholders }
import ./values { Kind }

const fields = """
  field serial: code, ignore "N/A"
  field mac: code, split "/", ignore "n/a"
  field last_seen: date, ignore "never", ignore "1970-01-01"

  """

fn load(source: Str, text: Str) -> (List<Record>, Coverage) {
  var records = List<Record>()
  coverage = add_source(edit records, parser.parse(fields + source), 0, text)
  (records, coverage)
}

// Returns each record as its name and its values, field by field.
fn describe(source: Str, text: Str) -> List<Text> {
  load(source, text).0.map(record => {
    cells =
      record.cells[first_declared_field..].map(cell => cell.map(value => value.text).join("+"))
    "{record.name} {cells.join("|")}"
  })
}

fn problem(source: Str, text: Str) -> Text {
  _ = load(source, text) catch DataError(e) { return "{e.line}: {e.message}" }
  "no problem"
}

test "columns are found by name, and a record without an id is named by its line" {
  expect describe("source a", "\u{feff}Last Seen,SERIAL\r\n2026-01-02,x1\r\n\r\n,\r\n,\"x,2\"\r\n")
    == ["a:2 x1||2026-01-02", "a:5 x,2||"]
  expect describe("source a", "ID,serial\n 7 ,x1") == ["a:7 x1||"]
  expect describe("source a", "serial\n").is_empty()
}

test "a row of any kind of space isn't a record" {
  expect describe("source a", each("id,serial", "mac,serial") + "\n\u{a0}, \u{3000}").is_empty()
}

test "a cell that holds only a zero-width space is a gap" {
  expect describe("field owner\nsource a", "id,owner\n1,\u{200b}") == ["a:1 |||"]
}

// Spaces, a zero-width space, a byte-order mark, a direction mark, a soft hyphen, a filler and NUL.
const invisible = " \t\u{a0}\u{3000}\u{200b}\u{feff}\u{200e}\u{ad}\u{3164}\u{0}"

test "a file reads the same whatever invisible characters fill its blanks" (picks: List<u8>) {
  chars = invisible.char_list()
  blank = picks.map(pick => "{chars[Int(pick) % chars.size]}").join("")
  for kind in Kind.all {
    declared = "field one: {kind.name}\nfield list: {kind.name}, split \";\"\nsource a"
    for text in ["id,one,list\n1,_,_;_\n_,_,_", "one,mac\n_,_\n_,n/_/a/m"] {
      expect load(declared, text.replace("_", blank)) == load(declared, text.replace("_", ""))
    }
  }

  expect problem("source a", "id,serial\n{blank},x") == "2: this record has no id"
}

test "an invisible character inside a separator doesn't join two values" {
  declared = "field tags: split \"; \"\nsource a"
  expect describe(declared, "tags\nx\u{ad};\u{200b} \u{ad}y") == ["a:2 |||x\u{ad}+\u{ad}y"]
}

test "a separator that's itself invisible still splits a list" {
  declared = "field slots: number, split \"\u{1f}\", ignore \"12\"\nsource a"
  expect describe(declared, "slots\n1\u{1f}2") == ["a:2 |||1+2"]
}

test "ids that differ in an invisible character are different ids" {
  expect describe("source a", "id,mac\n7,\n7\u{200b},") == ["a:7 ||", "a:7\u{200b} ||"]
}

test "columns whose names differ only in an invisible character can't be told apart" {
  expect problem(each("source a", `source a: serial from "serial"`), "serial,serial\u{200b}\n")
    == `1: more than one column is named "serial"`
}

test "the rules can name the columns and the separator" {
  expect describe(`source a split ";": id from "tag", serial from "mac"`, "tag;mac\nT1;x1")
    == ["a:T1 x1||"]
}

test "the rules can choose between columns whose names are alike" {
  expect describe(`source a: id from "_id"`, "id,_id,serial\n1,2,x") == ["a:2 x||"]
}

test "any column can be read by its exact name, whatever the others are called" (picks: List<u8>) {
  names = ["id", "_id", "ID", "serial", "Serial", "Serial No", "serial_no", "serial-no"]
  header = Set.of(picks.map(pick => names[Int(pick) % names.size])).keys()
  text = "{header.join(",")}\n{List.filled_by(header.size, at => "c{at}").join(",")}"
  for id_at, id in header {
    for serial_at, serial in header {
      source = "source a: id from \"{id}\", serial from \"{serial}\""
      expect describe(source, text) == ["a:c{id_at} c{serial_at}||"]
    }
  }
}

test "a list is split, and placeholders are gaps" {
  text = "serial,mac,last_seen\nn.a.,m1 / m2//NA,NEVER\nx,N/A,1970-01-01T00:00:00Z"
  expect describe("source a", text) == ["a:2 |m1+m2|", "a:3 x||"]
}

test "a placeholder that has the separator is a gap among other values too" {
  expect describe("source a", "mac\nm1 / N/A\nN/A / N/A") == ["a:2 |m1|", "a:3 ||"]
}

test "a placeholder doesn't take the hosts after it for its domain" {
  declared = "field host: host, split \";\", ignore \"localhost\"\nsource a"
  expect describe(declared, "host\nlocalhost.localdomain;db1.example") == ["a:2 |||db1.example"]
}

test "a whole cell can be another spelling of a placeholder" {
  declared = "field nic: code, split \" \", ignore \"NA\"\nsource a"
  expect describe(declared, "nic\nn / a") == ["a:2 |||"]
}

// Some of these have a separator in them, and one is the start of another.
const ignored: List<Text> = ["none", "N/A", "not known", "none, so far"]

fn field_with(kind: Kind, separator: Text?, texts: [Text]) -> Field {
  Field { name: "a", kind, separator, placeholders: Placeholders(kind, separator, texts) }
}

type Item = value(u8) | placeholder(u8) | respelled(u8) | blank

fn Item.written(self, kind: Kind) -> Text {
  match self {
    :value(n) if kind is :number => "{n}"
    :value(n) if kind is :date => "{2000 + Int(n)}-01-01"
    :value(0) => "N"  // This is only part of a placeholder.
    :value(n) => "v{n}.example"
    :respelled(0) if kind is :host => "none.example"
    :respelled(n) if kind is not :exact => ignored[n % 4].upper_ascii()
    :placeholder(n) | :respelled(n) => ignored[n % 4]
    :blank => " "
  }
}

test "a list gives just its values, wherever its placeholders are" (items: List<Item>) {
  for kind in Kind.all {
    var expected = List<Text>()
    for item in items.filter(item => item is :value(_)) { expected.push_unique(item.written(kind)) }
    for separator in [";", "/", " ", ", "] {
      cell = items.map(item => item.written(kind)).join(separator)
      field = field_with(kind, separator, ignored)
      expect read_cell(field, cell).map(value => value.text) == expected
    }
  }
}

// NUL, a soft hyphen, a zero-width space, a direction mark, a filler that's a letter, and a tag.
const marks: List<Text> = ["\u{0}", "\u{ad}", "\u{200b}", "\u{202e}", "\u{3164}", "\u{e0041}"]

// Puts an invisible character in about half of the places where one can go.
fn marked(edit rng: random.Rng, text: Str) -> Text {
  var result = ""
  for part in text.char_list().map(char => "{char}") + [""] {
    while rng.below(2) == 0 { result.add(marks[rng.below(marks.size)]) }
    result.add(part)
  }

  result
}

fn unmarked(text: Str) -> Text {
  text.char_list().map(char => "{char}").filter(char => not marks.has(char)).join("")
}

test "a cell reads the same wherever it has invisible characters" (picks: List<u8>, seed: u64) {
  pieces = ["1", "2026-03-01", "e\u{301}.y", "N/A", "none", ", so far", ";", "/", " ", "-", "."]
  cell = picks.first_items(6).map(pick => pieces[Int(pick) % pieces.size]).join("")
  var rng = random.new(seed)
  for kind in Kind.all {
    for separator in [none, some(";"), some("/"), some(" "), some(", "), some("--")] {
      plain = field_with(kind, separator.map(text => "{text}"), ignored)
      field = field_with(kind, plain.separator, ignored.map(each => marked(edit rng, each)))
      written = marked(edit rng, cell)
      expected = read_cell(plain, cell) catch _ {
        expect read_cell(field, written) fails values.InvalidValue { .. }
        continue
      }

      found = read_cell(field, written)
      expect found.all(value => written.contains(value.text))
      expect found.map(value => Value { ..value, text: unmarked(value.text).trim() }) == expected
    }
  }
}

// Each of these is one space.
const spaces: List<Text> = [" ", "\t", "\n", "\r\n", "\r\u{ad}\n", "\u{a0}", "\u{2028}", "\u{3000}"]

// Writes each space of a text as any kind of space.
fn respaced(edit rng: random.Rng, text: Str) -> Text {
  text.char_list()
    .map(char => if char == ' ' { spaces[rng.below(spaces.size)] } else { "{char}" })
    .join("")
}

test "a list has the same items whichever kind of space its separators have" (seed: u64) {
  pieces = ["1", "1,", "2026-03-01", "00:00:00Z", "x.y", "not", "known", "none", "so far", ""]
  var rng = random.new(seed)
  for kind in Kind.all {
    for separator in [" ", "  ", ", ", " / ", "\t "] {
      field = field_with(kind, separator, ignored + ["2026-03-01", "1, 1, "])
      items = List.filled_by(1 + rng.below(4), _ => pieces[rng.below(pieces.size)])
      var written: Text = items[0]
      for item in items[1..] { written.add(respaced(edit rng, separator) + item) }
      expected = read_cell(field, items.join(separator)) catch _ {
        expect read_cell(field, written) fails values.InvalidValue { .. }
        continue
      }

      expect read_cell(field, written) == expected
    }
  }
}

test "a separator needs as many spaces as it has, and any other character fits only itself" {
  space = each(spaces)
  expect values.split("a{space}b", "  ").size == 1
  expect values.split("a,b", ", ").size == 1
  for separator in ["\t", "\u{a0}", ";"] {
    expect values.split("a{space}b", separator).size == if space == separator { 2 } else { 1 }
  }
}

test "a column is found wherever its name has invisible characters" (seed: u64) {
  var rng = random.new(seed)
  [id, other_id, serial, seen, named] = ["id", "_id", "Serial", "Last  Seen", "_id"].map(
    name => marked(edit rng, name)
  ) else panic("there are five")
  expect describe("source a", "{id},{serial},{seen}\n1,x,2026-01-02") == ["a:1 x||2026-01-02"]
  expect describe("source a: id from \"{named}\"", "{id},{other_id},mac\n1,2,m") == ["a:2 |m|"]
  expect problem("source a: serial absent", "mac,{serial}\n").contains("serial is absent, but")
}

test "a value that a cell repeats counts once, so it gets one vote" {
  expect describe("source a", "mac\nm-1/m2/M1") == ["a:2 |m-1+m2|"]
}

test "fields and columns that didn't line up are noted" {
  expect load("source a", "id,serial,MAC address\n1,x,y").1 == Coverage {
    record_count: 1,
    has_ids: true,
    missing_fields: ["mac", "last_seen"],
    unused_columns: ["MAC address"],
  }
}

test "an absent field is a gap, and is noted as any missing field is" {
  text = "id,mac\n1,m"
  expect describe("source a: serial absent", text) == ["a:1 |m|"]
  expect load("source a: serial absent", text) == load("source a", text)
}

test "a field can't be absent from a file that has its column" {
  expect problem("source a: last_seen absent", each("mac,Last Seen\n", "last_seen,last-seen\n,"))
    == "1: the rules say that last_seen is absent, but this file has a column for it"
  expect problem(`source a: id from "serial", serial absent`, "serial,mac\n")
    == "1: the rules say that serial is absent, but this file has a column for it"
}

test "a field can be absent if the columns of its name are given to other fields" {
  expect describe(`source a: serial absent, mac from "serial"`, "serial\nm") == ["a:2 |m|"]
  source = `source a: serial absent, mac from "serial", last_seen from "Serial"`
  expect describe(source, "serial,Serial\nm,2026-01-02") == ["a:2 |m|2026-01-02"]
}

test "a file that can't be trusted is refused, with the line" {
  expect problem("source a", "id,serial\n1,x\n1,y") == "3: line 2 has the same id, a:1"
  expect problem("source a", "id,serial\n ,x") == "2: this record has no id"
  expect problem("source a", "last_seen\nsoon").starts_with(`2: last_seen: "soon" isn't a date`)
  expect problem("source a", "serial\n\"x") == "2: a quote isn't closed"
  expect problem("source a", "serial,mac\nx").starts_with("2: ")
  expect problem("source a", "serial,Serial\n") == `1: more than one column is named "serial"`
  expect problem(`source a: mac from "NIC"`, "serial\n") == `1: no column is named "NIC"`
  expect problem("source a", each("", "serial;mac\n"))
    == "1: none of the columns is a declared field"
}
