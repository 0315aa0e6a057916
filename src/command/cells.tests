// Runs the command on cells with invisible characters, lists, placeholders and hosts.
import json
import server/scenarios
import ../main { run_on }
import ../report { Report }

test "an invisible character doesn't turn off a veto, and is still printed" with scenarios {
  rules_text = """
    field kind
    field hostname: host
    source a
    match "name": same hostname
    veto "laptop or server": either kind is "laptop" and either kind is "server"
    """
  a = "id,kind,hostname\n1,laptop\u{200b},db1\n2,server,db1\n"
  result = run_on(rules_text, [("a.csv", a)], "json")
  whole = json.decode<Report>(result.stdout)
  expect result.exit_code == 1 and whole.entries.map(entry => entry.records) == [["a:1"], ["a:2"]]
  expect whole.entries[0].fields[0].kept[0].value == "laptop\u{200b}"
  [:blocked(blocked)] = whole.conflicts else panic("the veto keeps them apart")
  expect blocked.veto.evidence[0].left.values == ["laptop\u{200b}"]
}

test "an invisible character doesn't hide a placeholder, a match or a date" with scenarios {
  rules_text = """
    field owner: ignore "unknown"
    field hostname: host
    field tag: exact
    field seen: date
    source a
    match "owner": same owner
    match "name": same hostname
    match "tag": same tag
    """
  a = """
    id,owner,hostname,tag,seen
    1,unknown\u{200b},db1,,2026-01-01
    2,unknown\u{200b},db2,T1,
    3,,db\u{ad}1,,\u{200e}2026-01-01
    4,,,\u{feff}T1 \u{200b},
    """
  result = run_on(rules_text, [("a.csv", a)], "csv")
  expect result.exit_code == 0
    and result.stdout.lines()[1..] == [
      `"1","a:1; a:3","","","db1","a:1","","","2026-01-01","a:1",""`,
      `"2","a:2; a:4","","","db2","a:2","T1","a:2","","",""`,
    ]
}

test "a veto sees each line of a list that's split at spaces" with scenarios {
  rules_text = """
    field host
    field tags: split " "
    source a
    match "name": same host
    veto "laptop or server": either tags is "server" and either tags is "laptop"
    """
  a = "id,host,tags\n1,build,\"server\nlinux\"\n2,build,laptop\n"
  result = run_on(rules_text, [("a.csv", a)])
  expect result.exit_code == 1 and result.stdout == """
    Sources
      a: 2 records

    Entry 1: a:1
      host  build   a:1
      tags  server  a:1
            linux   a:1

    Entry 2: a:2
      host  build   a:2
      tags  laptop  a:2

    Conflict 1: entries 1 and 2 match, but a veto keeps them apart
      match "name": a:1 + a:2
        same host: a:1 has "build" and a:2 has "build"
      veto "laptop or server"
        either tags is "server": a:1 has "server", "linux" and a:2 has "laptop"
        either tags is "laptop": a:1 has "server", "linux" and a:2 has "laptop"

    2 records became 2 entries. 1 conflict needs a person.

    """
}

test "a space in a separator fits any one space, but a tab only a tab" with scenarios {
  rules_text = """
    field mac: code, split " ", ignore "not set"
    field apps: split ", "
    field users: split "\\t"
    source a
    match "card": same mac
    """
  a = """
    id,mac,apps,users
    1,aa-01\taa-02,"vim,\r\ngit",Ann Lee\tBo
    2,"aa-02\r\naa-03","a,b",
    3,aa-04\u{a0}aa-03,,
    4,"bb-01 not
    set",,
    5,"cc-01
    not\tset",,
    """
  result = run_on(rules_text, [("a.csv", a)], "csv")
  expect result.exit_code == 0 and result.stdout == """
    entry number,source records,mac,mac from,apps,apps from,users,users from,disputed fields
    "1","a:1; a:2; a:3","aa-01; aa-02; aa-03; aa-04","a:1; a:1; a:2; a:3","vim; git; a,b","a:1; a:1; a:2","Ann Lee; Bo","a:1; a:1",""
    2,a:4,bb-01,a:4,,,,,
    3,a:5,cc-01,a:5,,,,,

    """
}

test "a placeholder is found in any spelling, and across a list's items" with scenarios {
  rules_text = """
    field mac: code, split "/", ignore "00-E0-4C-01", ignore "N/A", ignore "--"
    field seen: date, ignore "never", ignore "1970-01-01"
    source a
    match "card": same mac
    """
  a = """
    id,mac,seen
    1,a1/00e04c01/N/A,NEVER
    2,00:e0:4c:01/b2/n/a,1970-01-01T00:00:00Z
    3,na,
    4,B-2,2026-03-01
    """
  result = run_on(rules_text, [("a.csv", a)], "csv")
  expect result.exit_code == 0 and result.stdout == """
    entry number,source records,mac,mac from,seen,seen from,disputed fields
    1,a:1,a1,a:1,,,
    "2","a:2; a:4","b2","a:2","2026-03-01","a:4",""
    3,a:3,,,,,

    """
}

test "a placeholder is found after a strip, in a whole cell and among hosts" with scenarios {
  rules_text = """
    field mac: code, split "/", ignore "N/A"
    field nic: code, split " ", ignore "NA"
    field name: host, split ";", ignore "localhost"
    source a
    strip mac: prefix "eth:"
    match "card": same mac
    """
  a = """
    id,mac,nic,name
    1,eth:N/A,n / a,localhost.localdomain;db1.example
    2,a1/eth:N/A/eth:b2,,localhost
    3,eth:N/A,,

    """
  result = run_on(rules_text, [("a.csv", a)], "csv")
  expect result.exit_code == 0 and result.stdout == """
    entry number,source records,mac,mac from,nic,nic from,name,name from,disputed fields
    1,a:1,,,,,db1.example,a:1,
    "2","a:2","a1; b2","a:2; a:2","","","","",""
    3,a:3,,,,,,,

    """
}

test "a host that's a number and a final dot is compared before the dot" with scenarios {
  rules_text = """
    field name: host
    source a
    match "name": same name
    """
  a = "id,name\n1,77\n2,77.\n3,77.north\n4,77.1\n5,10.0.0.1\n6,10.0.0.2\n"
  result = run_on(rules_text, [("a.csv", a)], "csv")
  expect result.exit_code == 0 and result.stdout == """
    entry number,source records,name,name from,disputed fields
    "1","a:1; a:2; a:3","77","a:1",""
    2,a:4,77.1,a:4,
    3,a:5,10.0.0.1,a:5,
    4,a:6,10.0.0.2,a:6,

    """
}
