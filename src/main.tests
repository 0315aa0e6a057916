// These tests run the real main on a simulated machine.
import server/scenarios { CommandResult, run_command, start_command, write_file }

pub const example_rules: [u8] = embed "../example/machines.rules"
pub const north: [u8] = embed "../example/north.csv"
pub const south: [u8] = embed "../example/south.csv"
const expected: [u8] = embed "../example/report.txt"

pub const format_names: List<Text> = Format.all.map(format => format.name)

// Runs a scene on a machine that has the command, and these files.
pub fn with_command(files: [(Str, [u8])], scene: fn()) {
  scenarios.run(main, autostart: false, files: files, scene)
}

fn with_example(scene: fn()) {
  with_command([("rules", example_rules), ("north.csv", north), ("in/south.csv", south)], scene)
}

// Runs the command once, on a machine that has just m.rules and these files, given by name and
// content.
pub fn run_on(rules_text: Str, files: [(Str, Str)], format: Str = "text") -> CommandResult {
  var result = CommandResult {}
  with_command([], () => {
    write_file("m.rules", rules_text)
    for (name, text) in files { write_file(name, text) }
    result = run_command("m.rules {files.map(file => file.0).join(" ")} --format {format}")
  })

  result
}

pub fn refusal(message: Str) -> CommandResult {
  CommandResult { exit_code: 2, stderr: "reconcile: {message}\n" }
}

test "the example, with its files in either order" with scenarios {
  with_example(() => {
    for arguments in ["rules north.csv in/south.csv", "rules in/south.csv north.csv"] {
      expect run_command(arguments) == CommandResult { exit_code: 1, stdout: expected.utf8_lossy() }
    }
  })
}

test "the example as JSON" with scenarios {
  with_example(() => {
    result = run_command("rules north.csv in/south.csv --format json")
    expect result.exit_code == 1
    expect json.decode<Report>(result.stdout).entries[0].records
      == ["north:N-1", "south:101", "south:102"]
  })
}

test "the example as CSV still mentions its columns and conflicts" with scenarios {
  with_example(() => {
    result = run_command("rules north.csv in/south.csv --format csv")
    expect result.exit_code == 1 and result.stdout.lines().size == 8
    expect result.stderr == """
      Sources
        north: 5 records; didn't use "Notes"
        south: 6 records
      11 records became 7 entries. 4 conflicts need a person.

      """
  })
}

test "decisions settle the example's matches" with scenarios {
  with_example(() => {
    answers =
      "together north:N-3, south:104\napart north:N-3, north:N-4\napart north:N-5, south:106"
    write_file("rules", concat([example_rules, answers]))
    expect run_command("rules north.csv in/south.csv").stdout
      .ends_with("11 records became 6 entries. 1 conflict needs a person.\n")
  })
}

test "a choice settles the example's last conflict" with scenarios {
  with_example(() => {
    answers = """
      together north:N-3, south:104
      apart north:N-3, north:N-4
      apart north:N-5, south:106
      choose os "Ubuntu 24.04" for north:N-5
      """
    write_file("rules", concat([example_rules, answers]))
    result = run_command("rules north.csv in/south.csv")
    expect result.exit_code == 0
      and result.stdout.contains(
        "  os        Ubuntu 24.04       south:105\n"
          + "                               over \"Ubuntu 22.04\" of north:N-5, by \"choose\"\n"
      )
  })
}

test "the report shows missing columns, and evidence in which one record has a gap" with scenarios {
  rules_text = """
    field os
    field kind
    field site
    source a
    match "m": same os and both source is "a" and either kind is "vm"
    """
  result = run_on(rules_text, [("a.csv", "os,kind\nBSD,vm\nBSD,")])
  lines = result.stdout.lines().map(line => line.trim())
  expect lines.has("a: 2 records; no column for site")
  expect lines.has(`both source is "a": a:2 has "a" and a:3 has "a"`)
  expect lines.has(`either kind is "vm": a:2 has "vm" and a:3 has none`)
}

test "a run without conflicts exits with 0" with scenarios {
  rules_text = "field os\nsource a in \"in/list.txt\""
  expect run_on(rules_text, [("in/list.txt", "os\n")]) == CommandResult {
    stdout: "Sources\n  a: 0 records\n\n0 records became 0 entries. 0 conflicts need a person.\n",
  }
}

test "each source needs exactly one file, and each file one source" with scenarios {
  with_example(() => {
    expect run_command("rules north.csv far-south.csv")
      == refusal("source south needs one file named south.csv, but got 0")
    expect run_command("rules north.csv in/north.csv in/south.csv")
      == refusal("source north needs one file named north.csv, but got 2")
    expect run_command("rules north.csv in/south.csv east.csv")
      == refusal("east.csv has to be the file of one source, but fits 0")
    expect run_command("rules").exit_code == 2
  })
}

test "a mistake in a file is reported with its place, and nothing is printed" with scenarios {
  with_example(() => {
    expect run_command("rules north.csv south.csv") == refusal("south.csv: no such file or folder")
    write_file("south.csv", "id,fqdn,user,serial,kind\n1,a,b,,\n1,c,d,,")
    expect run_command("rules north.csv south.csv")
      == refusal("south.csv:3: line 2 has the same id, south:1")
    write_file("rules", "field os\nsource north: id from \"Asset Tag\"\napart north:N-1, north:N-9")
    expect run_command("rules north.csv") == refusal("rules:3:18: there's no record north:N-9")
    write_file("rules", "field os\nmatch \"a\": same so")
    expect run_command("rules north.csv")
      == refusal("rules:2:17: no field named so is declared above")
  })
}

const serial_rules = """
  field serial: code
  field hostname: host
  field owner
  source a
  source b
  match "name": same hostname
  veto "two serials": different serial
  """

// Runs the command on a source that has db1 with the serial X1, and on b, which has these columns.
fn run_with_b(columns: Str, b: Str, format: Str = "text") -> CommandResult {
  rules_text = serial_rules.replace("source b", "source b{columns}")
  a = "id,Serial,Hostname,Owner\n1,X1,db1,Ann\n"
  run_on(rules_text, [("a.csv", a), ("b.csv", b)], format)
}

const serial_advice = `, but the veto "two serials" tests serial. `
  + `In source b, write serial from "COLUMN", or serial absent if the file really lacks it`

test "a file that has no column for a veto's field stops the run" with scenarios {
  for format in Format.all {
    for b in ["id,Serial Number,Hostname,Owner\n1,X2,db1,Ann\n", "id,Hostname\n", "id\n", ""] {
      expect run_with_b("", b, format.name)
        == refusal("b.csv:1: there's no column for serial{serial_advice}")
    }
  }

  expect run_with_b(`: owner from "Serial"`, "Serial,Hostname\nX2,db1\n")
    == refusal("b.csv:1: there's no column for serial{serial_advice}")
  expect run_with_b(`: serial from "SN"`, "Serial No,Hostname\nX2,db1\n")
    == refusal(`b.csv:1: no column is named "SN"` + serial_advice)
}

test "from or absent lets the run go on, if it's true of the file" with scenarios {
  b = "id,Serial Number,Hostname,Owner\n1,X2,db1,Ann\n"
  expect run_with_b(`: serial from "Serial Number"`, b).stdout
    .ends_with("2 records became 2 entries. 1 conflict needs a person.\n")
  expect run_with_b(`: serial absent, serial from "Serial Number"`, b)
    == refusal("m.rules:5:26: serial is already listed as absent")
  expect run_with_b(": serial absent", b.replace("Serial Number", "Serial"), "csv")
    == refusal("b.csv:1: the rules say that serial is absent, but this file has a column for it")
  expect run_with_b(`: id from "Tag", serial absent`, "Tag,Hostname\n7,DB1.south.example\n")
    == CommandResult {
      stdout: """
        Sources
          a: 1 record
          b: 1 record; no column for serial, owner

        Entry 1: a:1, b:7
          serial    X1   a:1
          hostname  db1  a:1
          owner     Ann  a:1
          round 1, match "name": a:1 + b:7
            same hostname: a:1 has "db1" and b:7 has "DB1.south.example"

        2 records became 1 entry. 0 conflicts need a person.

        """,
    }
}

test "an invisible character doesn't turn off a veto, and is still printed" with scenarios {
  rules_text = """
    field kind
    field hostname: host
    source a
    match "name": same hostname
    veto "laptop or server": either kind is "laptop" and either kind is "server"
    """
  a = "id,kind,hostname\n1,laptop\u{200b},db1\n2,server,db1\n"
  result = run_on(rules_text, [("a.csv", a)], "json")
  whole = json.decode<Report>(result.stdout)
  expect result.exit_code == 1 and whole.entries.map(entry => entry.records) == [["a:1"], ["a:2"]]
  expect whole.entries[0].fields[0].kept[0].value == "laptop\u{200b}"
  [:blocked(blocked)] = whole.conflicts else panic("the veto keeps them apart")
  expect blocked.veto.evidence[0].left.values == ["laptop\u{200b}"]
}

test "an invisible character doesn't hide a placeholder, a match or a date" with scenarios {
  rules_text = """
    field owner: ignore "unknown"
    field hostname: host
    field tag: exact
    field seen: date
    source a
    match "owner": same owner
    match "name": same hostname
    match "tag": same tag
    """
  a = """
    id,owner,hostname,tag,seen
    1,unknown\u{200b},db1,,2026-01-01
    2,unknown\u{200b},db2,T1,
    3,,db\u{ad}1,,\u{200e}2026-01-01
    4,,,\u{feff}T1 \u{200b},
    """
  result = run_on(rules_text, [("a.csv", a)], "csv")
  expect result.exit_code == 0
    and result.stdout.lines()[1..] == [
      `"1","a:1; a:3","","","db1","a:1","","","2026-01-01","a:1",""`,
      `"2","a:2; a:4","","","db2","a:2","T1","a:2","","",""`,
    ]
}

test "an invisible character doesn't hide a column" with scenarios {
  result = run_with_b("", "id,Serial\u{200b},Hostname,Owner\n1,X2,db1,Ann\n")
  expect result.exit_code == 1
  expect result == run_with_b("", "id,Serial,Hostname,Owner\n1,X2,db1,Ann\n")
}

test "a reader that goes away ends the tool with 141" with scenarios {
  with_example(() => {
    process = start_command("rules north.csv in/south.csv")
    process.close_output()
    expect process.wait_for_exit(1m) == 141
  })
}

test "a veto sees each line of a list that's split at spaces" with scenarios {
  rules_text = """
    field host
    field tags: split " "
    source a
    match "name": same host
    veto "laptop or server": either tags is "server" and either tags is "laptop"
    """
  a = "id,host,tags\n1,build,\"server\nlinux\"\n2,build,laptop\n"
  result = run_on(rules_text, [("a.csv", a)])
  expect result.exit_code == 1 and result.stdout == """
    Sources
      a: 2 records

    Entry 1: a:1
      host  build   a:1
      tags  server  a:1
            linux   a:1

    Entry 2: a:2
      host  build   a:2
      tags  laptop  a:2

    Conflict 1: entries 1 and 2 match, but a veto keeps them apart
      match "name": a:1 + a:2
        same host: a:1 has "build" and a:2 has "build"
      veto "laptop or server"
        either tags is "server": a:1 has "server", "linux" and a:2 has "laptop"
        either tags is "laptop": a:1 has "server", "linux" and a:2 has "laptop"

    2 records became 2 entries. 1 conflict needs a person.

    """
}

test "a space in a separator fits any one space, but a tab only a tab" with scenarios {
  rules_text = """
    field mac: code, split " ", ignore "not set"
    field apps: split ", "
    field users: split "\\t"
    source a
    match "card": same mac
    """
  a = """
    id,mac,apps,users
    1,aa-01\taa-02,"vim,\r\ngit",Ann Lee\tBo
    2,"aa-02\r\naa-03","a,b",
    3,aa-04\u{a0}aa-03,,
    4,"bb-01 not
    set",,
    5,"cc-01
    not\tset",,
    """
  result = run_on(rules_text, [("a.csv", a)], "csv")
  expect result.exit_code == 0 and result.stdout == """
    entry number,source records,mac,mac from,apps,apps from,users,users from,disputed fields
    "1","a:1; a:2; a:3","aa-01; aa-02; aa-03; aa-04","a:1; a:1; a:2; a:3","vim; git; a,b","a:1; a:1; a:2","Ann Lee; Bo","a:1; a:1",""
    2,a:4,bb-01,a:4,,,,,
    3,a:5,cc-01,a:5,,,,,

    """
}

test "a host that's a number and a final dot is compared before the dot" with scenarios {
  rules_text = """
    field name: host
    source a
    match "name": same name
    """
  a = "id,name\n1,77\n2,77.\n3,77.north\n4,77.1\n5,10.0.0.1\n6,10.0.0.2\n"
  result = run_on(rules_text, [("a.csv", a)], "csv")
  expect result.exit_code == 0 and result.stdout == """
    entry number,source records,name,name from,disputed fields
    "1","a:1; a:2; a:3","77","a:1",""
    2,a:4,77.1,a:4,
    3,a:5,10.0.0.1,a:5,
    4,a:6,10.0.0.2,a:6,

    """
}

test "a placeholder is found in any spelling, and across a list's items" with scenarios {
  rules_text = """
    field mac: code, split "/", ignore "00-E0-4C-01", ignore "N/A", ignore "--"
    field seen: date, ignore "never", ignore "1970-01-01"
    source a
    match "card": same mac
    """
  a = """
    id,mac,seen
    1,a1/00e04c01/N/A,NEVER
    2,00:e0:4c:01/b2/n/a,1970-01-01T00:00:00Z
    3,na,
    4,B-2,2026-03-01
    """
  result = run_on(rules_text, [("a.csv", a)], "csv")
  expect result.exit_code == 0 and result.stdout == """
    entry number,source records,mac,mac from,seen,seen from,disputed fields
    1,a:1,a1,a:1,,,
    "2","a:2; a:4","b2","a:2","2026-03-01","a:4",""
    3,a:3,,,,,

    """
}

test "a match on two fields uses the values of all of an entry's records" with scenarios {
  rules_text = """
    field serial
    field site
    field rack
    field ip: host
    source a
    match "serial": same serial
    match "place": same site and same rack
    match "address": same ip
    veto "two serials": different serial
    keep ip: all
    """
  a = """
    id,serial,site,rack,ip
    1,S1,north,,10.0.0.1
    2,S1,,4,10.0.0.2
    3,,north,4,
    4,S2,north,5,10.0.0.3
    5,S2,,,10.0.0.1
    6,,south,4,
    """
  result = run_on(rules_text, [("a.csv", a)])
  expect result.exit_code == 1 and result.stdout == """
    Sources
      a: 6 records

    Entry 1: a:1, a:2, a:3
      serial  S1        a:1
      site    north     a:1
      rack    4         a:2
      ip      10.0.0.1  a:1
              10.0.0.2  a:2
      round 1, match "serial": a:1 + a:2
        same serial: a:1 has "S1" and a:2 has "S1"
      round 2, match "place": a:1 (with 1 more) + a:3
        same site: a:1 has "north" and a:3 has "north"
        same rack: a:2 has "4" and a:3 has "4"

    Entry 2: a:4, a:5
      serial  S2        a:4
      site    north     a:4
      rack    5         a:4
      ip      10.0.0.3  a:4
              10.0.0.1  a:5
      round 1, match "serial": a:4 + a:5
        same serial: a:4 has "S2" and a:5 has "S2"

    Entry 3: a:6
      site  south  a:6
      rack  4      a:6

    Conflict 1: entries 1 and 2 match, but a veto keeps them apart
      match "address": a:1 (with 2 more) + a:4 (with 1 more)
        same ip: a:1 has "10.0.0.1" and a:5 has "10.0.0.1"
      veto "two serials"
        different serial: a:1 has "S1" and a:4 has "S2"

    6 records became 3 entries. 1 conflict needs a person.

    """
}

test "a record that could go either way is listed with the veto that holds it up" with scenarios {
  rules_text = """
    field serial
    field mac: code, split ";"
    source a
    match "card": same mac
    veto "two serials": different serial
    """
  a = "serial,mac\nX1,aa\n,aa;bb\nX2,bb\n"
  result = run_on(rules_text, [("a.csv", a)])
  expect result.exit_code == 1 and result.stdout == """
    Sources
      a: 3 records

    Entry 1: a:2
      serial  X1  a:2
      mac     aa  a:2

    Entry 2: a:3
      mac  aa  a:3
           bb  a:3

    Entry 3: a:4
      serial  X2  a:4
      mac     bb  a:4

    Conflict 1: entries 1, 2 and 3 are linked by matches, but can't all be one
      match "card": a:2 + a:3
        same mac: a:2 has "aa" and a:3 has "aa", "bb"
      match "card": a:3 + a:4
        same mac: a:3 has "aa", "bb" and a:4 has "bb"
      veto "two serials"
        different serial: a:2 has "X1" and a:4 has "X2"

    3 records became 3 entries. 1 conflict needs a person.

    """
}

test "an apart settles a match, but is a conflict if it contradicts a together" with scenarios {
  rules_text = """
    field host
    source a
    match "name": same host
    apart a:1, a:2
    together a:3, a:4
    apart a:3, a:4
    """
  a = "id,host\n1,web\n2,web\n3,db\n4,mail\n"
  result = run_on(rules_text, [("a.csv", a)])
  expect result.exit_code == 1 and result.stdout == """
    Sources
      a: 4 records

    Entry 1: a:1
      host  web  a:1

    Entry 2: a:2
      host  web  a:2

    Entry 3: a:3
      host  db  a:3

    Entry 4: a:4
      host  mail  a:4

    Conflict 1: entries 3 and 4 match, but a veto keeps them apart
      match "together": a:3 + a:4
        same manual decision: a:3 has "line 5" and a:4 has "line 5"
      veto "apart"
        same manual decision: a:3 has "line 6" and a:4 has "line 6"

    4 records became 4 entries. 1 conflict needs a person.

    """
}

test "a placeholder is found after a strip, in a whole cell and among hosts" with scenarios {
  rules_text = """
    field mac: code, split "/", ignore "N/A"
    field nic: code, split " ", ignore "NA"
    field name: host, split ";", ignore "localhost"
    source a
    strip mac: prefix "eth:"
    match "card": same mac
    """
  a = """
    id,mac,nic,name
    1,eth:N/A,n / a,localhost.localdomain;db1.example
    2,a1/eth:N/A/eth:b2,,localhost
    3,eth:N/A,,

    """
  result = run_on(rules_text, [("a.csv", a)], "csv")
  expect result.exit_code == 0 and result.stdout == """
    entry number,source records,mac,mac from,nic,nic from,name,name from,disputed fields
    1,a:1,,,,,db1.example,a:1,
    "2","a:2","a1; b2","a:2; a:2","","","","",""
    3,a:3,,,,,,,

    """
}

test "a column that's given to one field isn't used for the field of its name" with scenarios {
  rules_text = """
    field serial
    field name
    field owner
    field last_seen: date
    source north in "export.csv" split ";": id from "Tag", name from "Owner"
    """
  export = "Tag;Serial;Owner;Last Seen;Notes\nT1;X1;web;2026-01-02;old\n"
  result = run_on(rules_text, [("export.csv", export)])
  expect result.exit_code == 0 and result.stdout == """
    Sources
      north: 1 record; no column for owner; didn't use "Notes"

    Entry 1: north:T1
      serial     X1          north:T1
      name       web         north:T1
      last_seen  2026-01-02  north:T1

    1 record became 1 entry. 0 conflicts need a person.

    """
}

test "a match can ask for a value, and preferences can take the earliest or the lowest"
    with scenarios {
  rules_text = """
    field site
    field kind
    field note
    field bought: date
    field port: number
    source a
    match "switch": same site and both kind is "switch"
    keep note, bought: earliest bought
    keep port: lowest port
    """
  a = """
    id,site,kind,note,bought,port
    1,hq,switch,new,2026-05-01,9
    2,hq,Switch,=A1,2024-01-01,10
    3,hq,laptop,,,

    """
  result = run_on(rules_text, [("a.csv", a)], "csv")
  expect result.exit_code == 0 and result.stdout == """
    entry number,source records,site,site from,kind,kind from,note,note from,bought,bought from,port,port from,disputed fields
    "1","a:1; a:2","hq","a:1","switch","a:1","'=A1","a:2","2024-01-01","a:2","9","a:1",""
    2,a:3,hq,a:3,laptop,a:3,,,,,,,

    """
}
