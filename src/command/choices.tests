// Runs the command with `choose` statements.
import server/scenarios { CommandResult }
import ../main { refusal, run_on }

test "a choice settles a disputed field" with scenarios {
  rules_text = """
    field serial: code
    field os
    source a
    source b
    match "serial": same serial
    choose os "Ubuntu 24.04" for a:1
    """
  a = "id,serial,os\n1,X1,Ubuntu 22.04\n"
  b = "id,serial,os\n1,X1,Ubuntu 24.04\n"
  result = run_on(rules_text, [("a.csv", a), ("b.csv", b)])
  expect result.exit_code == 0 and result.stdout == """
    Sources
      a: 1 record
      b: 1 record

    Entry 1: a:1, b:1
      serial  X1            a:1
      os      Ubuntu 24.04  b:1
                            over "Ubuntu 22.04" of a:1, by "choose"
      round 1, match "serial": a:1 + b:1
        same serial: a:1 has "X1" and b:1 has "X1"

    2 records became 1 entry. 0 conflicts need a person.

    """
}

test "a chosen date beats a preference, and changes no other field or entry" with scenarios {
  rules_text = """
    field serial: code
    field os
    field seen: date
    source a
    source b
    choose seen "2026-01-05T00:00:00Z" for b:1
    match "serial": same serial
    keep os, seen: latest seen
    """
  a = "id,serial,os,seen\n1,X1,Debian 12,2026-01-05\n2,X2,Debian 12,2026-01-05\n"
  b = "id,serial,os,seen\n1,X1,Debian 13,2026-09-01\n2,X2,Debian 13,2026-09-01\n"
  result = run_on(rules_text, [("a.csv", a), ("b.csv", b)])
  expect result.exit_code == 0 and result.stdout == """
    Sources
      a: 2 records
      b: 2 records

    Entry 1: a:1, b:1
      serial  X1          a:1
      os      Debian 13   b:1
                          over "Debian 12" of a:1, by "latest seen"
      seen    2026-01-05  a:1
                          over "2026-09-01" of b:1, by "choose"
      round 1, match "serial": a:1 + b:1
        same serial: a:1 has "X1" and b:1 has "X1"

    Entry 2: a:2, b:2
      serial  X2          a:2
      os      Debian 13   b:2
                          over "Debian 12" of a:2, by "latest seen"
      seen    2026-09-01  b:2
                          over "2026-01-05" of a:2, by "latest seen"
      round 1, match "serial": a:2 + b:2
        same serial: a:2 has "X2" and b:2 has "X2"

    4 records became 2 entries. 0 conflicts need a person.

    """
}

test "strips and aliases don't apply to a chosen value" with scenarios {
  rules_text = """
    field serial: code
    field maker
    source a
    source b
    strip serial: prefix "S"
    alias maker "HP": "Hewlett-Packard"
    keep maker: from a
    together a:1, b:1
    choose serial "S1" for b:1
    choose maker "hp" for a:1
    """
  a = "id,serial,maker\n1,SS1,Dell\n"
  b = "id,serial,maker\n1,S7,Hewlett-Packard\n"
  result = run_on(rules_text, [("a.csv", a), ("b.csv", b)], "json")
  expect result.exit_code == 0
    and result.stdout
      == `{"sources":[{"name":"a","records":1,"missing_fields":[],"unused_columns":[]},`
        + `{"name":"b","records":1,"missing_fields":[],"unused_columns":[]}],"fields":["serial",`
        + `"maker"],"entries":[{"number":1,"records":["a:1","b:1"],"fields":[{"name":"serial",`
        + `"kept":[{"value":"S1","source":"a","record":"a:1","written":"SS1"}],"disputed":[],`
        + `"overruled":[{"value":"7","source":"b","record":"b:1","by":"choose","written":"S7"}]},`
        + `{"name":"maker","kept":[{"value":"HP","source":"b","record":"b:1",`
        + `"written":"Hewlett-Packard"}],"disputed":[],"overruled":[{"value":"Dell","source":"a",`
        + `"record":"a:1","by":"choose"}]}],"history":[{"round":1,"match":{"rule":"together",`
        + `"left":{"record":"a:1","size":1},"right":{"record":"b:1","size":1},`
        + `"evidence":[{"test":"same manual decision","left":{"record":"a:1",`
        + `"values":["line 8"]},"right":{"record":"b:1","values":["line 8"]}}]}}]}],`
        + `"conflicts":[]}`
        + "\n"
}

test "a choice can name any record of the entry, and can be repeated in another spelling"
    with scenarios {
  rules_text = """
    field serial: code
    field tag: code
    field os
    source a
    source b
    match "serial": same serial
    keep tag: from b
    choose tag "t.2" for a:"PC #1"
    choose tag "T2" for b:1
    """
  a = "id,serial,tag,os\nPC #1,X1,,Debian 12\n2,X1,T-2,\n"
  b = "id,serial,tag,os\n1,X1,T-9,Debian 13\n2,X1,t2,\n"
  result = run_on(rules_text, [("a.csv", a), ("b.csv", b)], "csv")
  expect result.exit_code == 1 and result.stdout == """
    entry number,source records,serial,serial from,tag,tag from,os,os from,disputed fields
    "1","a:PC #1; a:2; b:1; b:2","X1","a:PC #1","T-2","a:2","","","os"

    """
}

test "a value that lost to a choice still matches" with scenarios {
  rules_text = """
    field serial: code
    field hostname: host
    source a
    source b
    match "serial": same serial
    match "name": same hostname
    choose hostname "new" for a:1
    choose hostname "web" for a:2
    """
  a = "id,serial,hostname\n1,X1,old\n2,X2,web\n"
  b = "id,serial,hostname\n1,X1,new.example\n2,,old\n"
  result = run_on(rules_text, [("a.csv", a), ("b.csv", b)], "csv")
  expect result.exit_code == 0 and result.stdout == """
    entry number,source records,serial,serial from,hostname,hostname from,disputed fields
    "1","a:1; b:1; b:2","X1","a:1","new.example","b:1",""
    2,a:2,X2,a:2,web,a:2,

    """
}

test "choices that a chain of matches brings together have to agree" with scenarios {
  rules_text = """
    field serial: code
    field hostname: host
    field os
    source a
    source b
    match "serial": same serial
    match "name": same hostname
    choose os "Debian 12" for a:1
    choose os "Debian 13" for b:2
    """
  a = "id,serial,hostname,os\n1,X1,,Debian 12\n"
  b = "id,serial,hostname,os\n1,X1,db1,\n2,,db1,Debian 13\n"
  result = run_on(rules_text, [("a.csv", a), ("b.csv", b)])
  expect result
    == refusal(`m.rules:9:8: line 8 already chooses "Debian 12" as the os of this entry`)
}

test "a later keep rule can make a choice a mistake" with scenarios {
  rules_text = """
    field serial: code
    field hostname: host
    source a
    source b
    match "serial": same serial
    choose hostname "db1" for a:1
    keep hostname: all
    """
  a = "id,serial,hostname\n1,X1,db1\n"
  b = "id,serial,hostname\n1,X1,db2\n"
  result = run_on(rules_text, [("a.csv", a), ("b.csv", b)])
  expect result == refusal("m.rules:6:8: hostname keeps several values, so one can't be chosen")
}

test "a choice has to name a record" with scenarios {
  rules_text = """
    field serial: code
    field os
    source a
    source b
    match "serial": same serial
    choose os "Debian 12" for a:9
    """
  a = "id,serial,os\n1,X1,Debian 12\n"
  b = "id,serial,os\n1,X1,Debian 13\n"
  result = run_on(rules_text, [("a.csv", a), ("b.csv", b)])
  expect result == refusal("m.rules:6:27: there's no record a:9")
}

// The choices start at line 7. Only a:1 and a:2 merge, and b has no ids.
fn run_with_choices(choices: Str) -> CommandResult {
  rules_text = """
    field serial
    field os
    source a
    source b
    alias os "Debian": "deb"
    match "serial": same serial
    {choices}
    """
  a = "id,serial,os\n1,X1,deb\n2,X1,BSD\nPC,X2,DOS\nPC #2,X3,\n"
  run_on(rules_text, [("a.csv", a), ("b.csv", "serial,os\nX4,DOS\n")])
}

test "a value that no record of the entry has can't be chosen" with scenarios {
  for (value, id) in [
    ("Plan 9", "1"),
    ("DOS", "2"),
    ("deb", "1"),
    ("BSD", "PC"),
    ("DOS", "PC #2"),
  ] {
    expect run_with_choices("choose os \"{value}\" for a:\"{id}\"") == refusal(
      "m.rules:7:8: no record in the entry of a:{id} has \"{value}\" as its os, "
        + "so no source supplies it"
    )
  }
}

test "of two choices that disagree, the later is reported, whichever records they name"
    with scenarios {
  for (first, second) in [(1, 1), (1, 2), (2, 1)] {
    for value in ["BSD", "Plan 9"] {
      choices = "choose os \"{value}\" for a:{first}\nchoose os \"Debian\" for a:{second}"
      expect run_with_choices(choices)
        == refusal("m.rules:8:8: line 7 already chooses \"{value}\" as the os of this entry")
    }
  }
}

test "a choice can't name a record by its line, or by an id that a comment may cut" with scenarios {
  expect run_with_choices(`choose os "DOS" for b:2`)
    == refusal("m.rules:7:21: b needs an id column to be named here")
  expect run_with_choices(`choose os "DOS" for a:PC #2`)
    == refusal("m.rules:7:21: put this id in quotes, since the # after it could be part of a:PC #2")
  expect run_with_choices(`choose os "DOS" for a:"PC" #2`) == run_with_choices("")
}
