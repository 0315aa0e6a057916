// Checks that the command shows what a record wrote, if a strip or an alias changed it.
import server/scenarios
import ../main { run_on }

test "text shows what was written, beside kept values and evidence" with scenarios {
  rules_text = """
    field hostname: host
    field kind
    field owner
    source a
    source b
    strip owner: prefix "CORP\\\\", suffix "@south.example"
    alias kind "laptop": "Notebook", "Portable"
    alias owner "Ann Lee": "alee"
    match "name and owner": same hostname and same owner
    """
  a = "id,hostname,kind,owner\n1,pc1,Laptop,Ann Lee\n"
  b = "id,hostname,kind,owner\n1,pc1,NOTEBOOK,corp\\ALEE\n2,pc2, laptop ,Bo@South.Example\n"
  result = run_on(rules_text, [("a.csv", a), ("b.csv", b)])
  expect result.exit_code == 0 and result.stdout == """
    Sources
      a: 1 record
      b: 2 records

    Entry 1: a:1, b:1
      hostname  pc1      a:1
      kind      laptop   a:1 (written "Laptop")
      owner     Ann Lee  a:1
      round 1, match "name and owner": a:1 + b:1
        same hostname: a:1 has "pc1" and b:1 has "pc1"
        same owner: a:1 has "Ann Lee" and b:1 has "Ann Lee" (written "corp\\ALEE")

    Entry 2: b:2
      hostname  pc2     b:2
      kind      laptop  b:2
      owner     Bo      b:2 (written "Bo@South.Example")

    3 records became 2 entries. 0 conflicts need a person.

    """
}

test "a veto sees an alias, and conflicts show what was written" with scenarios {
  rules_text = """
    field hostname: host
    field kind
    field os
    source a
    source b
    match "name": same hostname
    veto "laptop or server": either kind is "laptop" and either kind is "server"
    keep os: from a
    alias kind "laptop": "Notebook"
    alias kind "server" in b: "23"
    strip os: prefix "Microsoft "
    """
  a = "id,hostname,kind,os\n1,db1,Notebook,\n2,db2,23,Debian 12\n"
  b = "id,hostname,kind,os\n1,db1,23,\n2,db2,23,Microsoft Windows 11\n"
  result = run_on(rules_text, [("a.csv", a), ("b.csv", b)])
  expect result.exit_code == 1 and result.stdout == """
    Sources
      a: 2 records
      b: 2 records

    Entry 1: a:1
      hostname  db1     a:1
      kind      laptop  a:1 (written "Notebook")

    Entry 2: a:2, b:2
      hostname  db2        a:2
      kind      ?          disputed
      os        Debian 12  a:2
                           over "Windows 11" (written "Microsoft Windows 11") of b:2, by "from a"
      round 1, match "name": a:2 + b:2
        same hostname: a:2 has "db2" and b:2 has "db2"

    Entry 3: b:1
      hostname  db1     b:1
      kind      server  b:1 (written "23")

    Conflict 1: entries 1 and 3 match, but a veto keeps them apart
      match "name": a:1 + b:1
        same hostname: a:1 has "db1" and b:1 has "db1"
      veto "laptop or server"
        either kind is "laptop": a:1 has "laptop" (written "Notebook") and b:1 has "server" (written "23")
        either kind is "server": a:1 has "laptop" (written "Notebook") and b:1 has "server" (written "23")

    Conflict 2: no rule decides the kind of entry 2
      a:2 has "23"
      b:2 has "server" (written "23")

    4 records became 3 entries. 2 conflicts need a person.

    """
}

test "JSON shows what was written" with scenarios {
  rules_text = """
    field mac: code, split ";"
    field maker
    field os
    source a
    source b
    strip mac: prefix "eth:"
    strip os: prefix "Microsoft "
    alias maker "Dell": "Dell Inc."
    match "card": same mac
    keep os: from a
    """
  a = "id,mac,maker,os\n1,AA-01,Dell Inc.,Debian 12\n"
  b = "id,mac,maker,os\n1,aa01; eth:bb02; BB-02,HP,Microsoft Windows 11\n"
  result = run_on(rules_text, [("a.csv", a), ("b.csv", b)], "json")
  expect result.exit_code == 1
    and result.stdout
      == `{"sources":[{"name":"a","records":1,"missing_fields":[],"unused_columns":[]},`
        + `{"name":"b","records":1,"missing_fields":[],"unused_columns":[]}],"fields":["mac",`
        + `"maker","os"],"entries":[{"number":1,"records":["a:1","b:1"],"fields":[{"name":"mac",`
        + `"kept":[{"value":"AA-01","source":"a","record":"a:1"},{"value":"bb02","source":"b",`
        + `"record":"b:1","written":"eth:bb02"}],"disputed":[],"overruled":[]},{"name":"maker",`
        + `"kept":[],"disputed":[{"value":"Dell","source":"a","record":"a:1",`
        + `"written":"Dell Inc."},{"value":"HP","source":"b","record":"b:1"}],"overruled":[]},`
        + `{"name":"os","kept":[{"value":"Debian 12","source":"a","record":"a:1"}],"disputed":[],`
        + `"overruled":[{"value":"Windows 11","source":"b","record":"b:1","by":"from a",`
        + `"written":"Microsoft Windows 11"}]}],"history":[{"round":1,"match":{"rule":"card",`
        + `"left":{"record":"a:1","size":1},"right":{"record":"b:1","size":1},`
        + `"evidence":[{"test":"same mac","left":{"record":"a:1","values":["AA-01"]},`
        + `"right":{"record":"b:1","values":["aa01","bb02"],"written":["aa01","eth:bb02"]}}]}}]}],`
        + `"conflicts":[{"kind":"disputed","entry":1,"field":"maker","values":[{"value":"Dell",`
        + `"source":"a","record":"a:1","written":"Dell Inc."},{"value":"HP","source":"b",`
        + `"record":"b:1"}]}]}`
        + "\n"
}

test "each value of a list has its own note, which can't add a line" with scenarios {
  rules_text = """
    field os: split ";"
    source a
    strip os: prefix "os"
    match "m": same os
    """
  result = run_on(rules_text, [("a.csv", "os\n\"DOS; os\n\u{1b}BSD\"\nDOS")])
  note = "(written \"os\u{fffd}\u{fffd}BSD\")"
  expect result.stdout.lines()[4..8] == [
    `  os  DOS  a:2`,
    "      BSD  a:2 {note}",
    `  round 1, match "m": a:2 + a:4`,
    "    same os: a:2 has \"DOS\", \"BSD\" {note} and a:4 has \"DOS\"",
  ]
}
