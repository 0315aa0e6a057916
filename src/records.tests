import random
import ./helpers { marked }
import ./values { Kind }

const fields = """
  field serial: code, ignore "N/A"
  field mac: code, split "/", ignore "n/a"
  field last_seen: date, ignore "never", ignore "1970-01-01"

  """

fn load(source: Str, text: Str) -> (List<Record>, Coverage) {
  (_, all, coverage) = helpers.load(fields + source, [text])
  (all, coverage[0])
}

// Returns each record as its name and its values, field by field.
fn describe(source: Str, text: Str) -> List<Text> {
  load(source, text).0.map(record => {
    cells =
      record.cells[first_declared_field..].map(cell => cell.map(value => value.text).join("+"))
    "{record.name} {cells.join("|")}"
  })
}

fn problem(source: Str, text: Str) -> Text {
  _ = load(source, text) catch DataError(e) { return "{e.line}: {e.message}" }
  "no problem"
}

test "columns are found by name, and a record without an id is named by its line" {
  expect describe("source a", "\u{feff}Last Seen,SERIAL\r\n2026-01-02,x1\r\n\r\n,\r\n,\"x,2\"\r\n")
    == ["a:2 x1||2026-01-02", "a:5 x,2||"]
  expect describe("source a", "ID,serial\n 7 ,x1") == ["a:7 x1||"]
  expect describe("source a", "serial\n").is_empty()
}

test "each cell is read as its own field says, and a row of gaps is still a record" {
  text = "serial,mac,last_seen\nn.a.,m1 / m2//NA,NEVER\nx,N/A,1970-01-01T00:00:00Z"
  expect describe("source a", text) == ["a:2 |m1+m2|", "a:3 x||"]
  expect describe("source a", "mac\nm1 / N/A\nN/A / N/A") == ["a:2 |m1|", "a:3 ||"]
  expect describe("field owner\nsource a", "id,owner\n1,\u{200b}") == ["a:1 |||"]
}

test "a row of any kind of space isn't a record" {
  expect describe("source a", each("id,serial", "mac,serial") + "\n\u{a0}, \u{3000}").is_empty()
}

// Spaces, a zero-width space, a byte-order mark, a direction mark, a soft hyphen, a filler and NUL.
const invisible = " \t\u{a0}\u{3000}\u{200b}\u{feff}\u{200e}\u{ad}\u{3164}\u{0}"

test "a file reads the same whatever invisible characters fill its blanks" (picks: List<u8>) {
  chars = invisible.char_list()
  blank = picks.map(pick => "{chars[Int(pick) % chars.size]}").join("")
  for kind in Kind.all {
    declared = "field one: {kind.name}\nfield list: {kind.name}, split \";\"\nsource a"
    for text in ["id,one,list\n1,_,_;_\n_,_,_", "one,mac\n_,_\n_,n/_/a/m"] {
      expect load(declared, text.replace("_", blank)) == load(declared, text.replace("_", ""))
    }
  }

  expect problem("source a", "id,serial\n{blank},x") == "2: this record has no id"
}

test "ids that differ in an invisible character are different ids" {
  expect describe("source a", "id,mac\n7,\n7\u{200b},") == ["a:7 ||", "a:7\u{200b} ||"]
}

test "columns whose names differ only in an invisible character can't be told apart" {
  expect problem(each("source a", `source a: serial from "serial"`), "serial,serial\u{200b}\n")
    == `1: more than one column is named "serial"`
}

test "the rules can name the columns and the separator" {
  expect describe(`source a split ";": id from "tag", serial from "mac"`, "tag;mac\nT1;x1")
    == ["a:T1 x1||"]
}

test "the rules can choose between columns whose names are alike" {
  expect describe(`source a: id from "_id"`, "id,_id,serial\n1,2,x") == ["a:2 x||"]
}

test "any column can be read by its exact name, whatever the others are called" (picks: List<u8>) {
  names = ["id", "_id", "ID", "serial", "Serial", "Serial No", "serial_no", "serial-no"]
  header = Set.of(picks.map(pick => names[Int(pick) % names.size])).keys()
  text = "{header.join(",")}\n{List.filled_by(header.size, at => "c{at}").join(",")}"
  for id_at, id in header {
    for serial_at, serial in header {
      source = "source a: id from \"{id}\", serial from \"{serial}\""
      expect describe(source, text) == ["a:c{id_at} c{serial_at}||"]
    }
  }
}

test "a column is found wherever its name has invisible characters" (seed: u64) {
  var rng = random.new(seed)
  [id, other_id, serial, seen, named] = ["id", "_id", "Serial", "Last  Seen", "_id"].map(
    name => marked(edit rng, name)
  ) else panic("there are five")
  expect describe("source a", "{id},{serial},{seen}\n1,x,2026-01-02") == ["a:1 x||2026-01-02"]
  expect describe("source a: id from \"{named}\"", "{id},{other_id},mac\n1,2,m") == ["a:2 |m|"]
  expect problem("source a: serial absent", "mac,{serial}\n").contains("serial is absent, but")
}

test "fields and columns that didn't line up are noted" {
  expect load("source a", "id,serial,MAC address\n1,x,y").1 == Coverage {
    record_count: 1,
    has_ids: true,
    missing_fields: ["mac", "last_seen"],
    unused_columns: ["MAC address"],
  }
}

test "an absent field is a gap, and is noted as any missing field is" {
  text = "id,mac\n1,m"
  expect describe("source a: serial absent", text) == ["a:1 |m|"]
  expect load("source a: serial absent", text) == load("source a", text)
}

test "a field can't be absent from a file that has its column" {
  expect problem("source a: last_seen absent", each("mac,Last Seen\n", "last_seen,last-seen\n,"))
    == "1: the rules say that last_seen is absent, but this file has a column for it"
  expect problem(`source a: id from "serial", serial absent`, "serial,mac\n")
    == "1: the rules say that serial is absent, but this file has a column for it"
}

test "a field can be absent if the columns of its name are given to other fields" {
  expect describe(`source a: serial absent, mac from "serial"`, "serial\nm") == ["a:2 |m|"]
  source = `source a: serial absent, mac from "serial", last_seen from "Serial"`
  expect describe(source, "serial,Serial\nm,2026-01-02") == ["a:2 |m|2026-01-02"]
}

test "a file that can't be trusted is refused, with the line" {
  expect problem("source a", "id,serial\n1,x\n1,y") == "3: line 2 has the same id, a:1"
  expect problem("source a", "id,serial\n ,x") == "2: this record has no id"
  expect problem("source a", "last_seen\nsoon").starts_with(`2: last_seen: "soon" isn't a date`)
  expect problem("source a", "serial\n\"x") == "2: a quote isn't closed"
  expect problem("source a", "serial,mac\nx").starts_with("2: ")
  expect problem("source a", "serial,Serial\n") == `1: more than one column is named "serial"`
  expect problem(`source a: mac from "NIC"`, "serial\n") == `1: no column is named "NIC"`
  expect problem("source a", each("", "serial;mac\n"))
    == "1: none of the columns is a declared field"
}
