// Runs the command on files whose columns are missing, renamed or absent.
import server/scenarios { CommandResult }
import ../main { format_names, refusal, run_on }

const serial_rules = """
  field serial: code
  field hostname: host
  field owner
  source a
  source b
  match "name": same hostname
  veto "two serials": different serial
  """

// Runs the command on a source that has db1 with the serial X1, and on b, which has these columns.
fn run_with_b(columns: Str, b: Str, format: Str = "text") -> CommandResult {
  rules_text = serial_rules.replace("source b", "source b{columns}")
  a = "id,Serial,Hostname,Owner\n1,X1,db1,Ann\n"
  run_on(rules_text, [("a.csv", a), ("b.csv", b)], format)
}

const serial_advice = `, but the veto "two serials" tests serial. `
  + `In source b, write serial from "COLUMN", or serial absent if the file really lacks it`

test "a file that has no column for a veto's field stops the run" with scenarios {
  for format in format_names {
    for b in ["id,Serial Number,Hostname,Owner\n1,X2,db1,Ann\n", "id,Hostname\n", "id\n", ""] {
      expect run_with_b("", b, format)
        == refusal("b.csv:1: there's no column for serial{serial_advice}")
    }
  }

  expect run_with_b(`: owner from "Serial"`, "Serial,Hostname\nX2,db1\n")
    == refusal("b.csv:1: there's no column for serial{serial_advice}")
  expect run_with_b(`: serial from "SN"`, "Serial No,Hostname\nX2,db1\n")
    == refusal(`b.csv:1: no column is named "SN"` + serial_advice)
}

test "from or absent lets the run go on, if it's true of the file" with scenarios {
  b = "id,Serial Number,Hostname,Owner\n1,X2,db1,Ann\n"
  expect run_with_b(`: serial from "Serial Number"`, b).stdout
    .ends_with("2 records became 2 entries. 1 conflict needs a person.\n")
  expect run_with_b(`: serial absent, serial from "Serial Number"`, b)
    == refusal("m.rules:5:26: serial is already listed as absent")
  expect run_with_b(": serial absent", b.replace("Serial Number", "Serial"), "csv")
    == refusal("b.csv:1: the rules say that serial is absent, but this file has a column for it")
  expect run_with_b(`: id from "Tag", serial absent`, "Tag,Hostname\n7,DB1.south.example\n")
    == CommandResult {
      stdout: """
        Sources
          a: 1 record
          b: 1 record; no column for serial, owner

        Entry 1: a:1, b:7
          serial    X1   a:1
          hostname  db1  a:1
          owner     Ann  a:1
          round 1, match "name": a:1 + b:7
            same hostname: a:1 has "db1" and b:7 has "DB1.south.example"

        2 records became 1 entry. 0 conflicts need a person.

        """,
    }
}

test "an invisible character doesn't hide a column" with scenarios {
  result = run_with_b("", "id,Serial\u{200b},Hostname,Owner\n1,X2,db1,Ann\n")
  expect result.exit_code == 1
  expect result == run_with_b("", "id,Serial,Hostname,Owner\n1,X2,db1,Ann\n")
}

test "a column that's given to one field isn't used for the field of its name" with scenarios {
  rules_text = """
    field serial
    field name
    field owner
    field last_seen: date
    source north in "export.csv" split ";": id from "Tag", name from "Owner"
    """
  export = "Tag;Serial;Owner;Last Seen;Notes\nT1;X1;web;2026-01-02;old\n"
  result = run_on(rules_text, [("export.csv", export)])
  expect result.exit_code == 0 and result.stdout == """
    Sources
      north: 1 record; no column for owner; didn't use "Notes"

    Entry 1: north:T1
      serial     X1          north:T1
      name       web         north:T1
      last_seen  2026-01-02  north:T1

    1 record became 1 entry. 0 conflicts need a person.

    """
}

test "the report shows missing columns, and evidence in which one record has a gap" with scenarios {
  rules_text = """
    field os
    field kind
    field site
    source a
    match "m": same os and both source is "a" and either kind is "vm"
    """
  result = run_on(rules_text, [("a.csv", "os,kind\nBSD,vm\nBSD,")])
  lines = result.stdout.lines().map(line => line.trim())
  expect lines.has("a: 2 records; no column for site")
  expect lines.has(`both source is "a": a:2 has "a" and a:3 has "a"`)
  expect lines.has(`either kind is "vm": a:2 has "vm" and a:3 has none`)
}
