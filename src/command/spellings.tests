// Runs the command with `strip` and `alias` statements.
import server/scenarios { CommandResult }
import ../main { refusal, run_on }

test "matches and vetoes see stripped values" with scenarios {
  rules_text = """
    field serial: code
    field owner: ignore "unknown"
    field memory: number
    source a
    source scan
    strip serial in scan: prefix "S"
    strip serial in scan: prefix "SN-", suffix "-R"
    strip owner: prefix "CORP\\\\"
    strip memory: suffix "GB"
    match "serial": same serial
    match "owner": same owner
    veto "two serials": different serial
    keep memory: highest memory
    """
  a = "id,serial,owner,memory\n1,S100,CORP\\unknown,8\n2,200,CORP\\,\n"
  scan = """
    id,serial,owner,memory
    1,SS100,,16 gb
    2,sn-200-r,CORP\\unknown,4GB
    3,\u{200b}S3\u{ad}00,CORP\\CORP\\bo,
    4,SN-R,,
    """
  result = run_on(rules_text, [("a.csv", a), ("scan.csv", scan)], "csv")
  expect result.exit_code == 0 and result.stdout == """
    entry number,source records,serial,serial from,owner,owner from,memory,memory from,disputed fields
    "1","a:1; scan:1","S100","a:1","","","16","scan:1",""
    "2","a:2; scan:2","200","a:2","","","4","scan:2",""
    3,scan:3,300,scan:3,CORP\\bo,scan:3,,,
    4,scan:4,R,scan:4,,,,,

    """
}

test "preferences see only what strips and aliases leave" with scenarios {
  rules_text = """
    field serial: code
    field maker
    field os
    field tag: exact
    source a
    alias maker "HP": "Hewlett-Packard"
    alias maker "HP": "HP Inc."
    strip os: prefix "Microsoft "
    alias os "Microsoft Azure Linux": "Mariner"
    strip tag: prefix "T-"
    match "serial": same serial
    keep maker: commonest
    keep os: longest
    """
  a = """
    id,serial,maker,os,tag
    1,X1,Compaq,Microsoft Windows 11,T-7
    2,X1,Compaq,Windows 11 Pro,7
    3,X1,Hewlett-Packard,,
    4,X1,hp  inc.,,
    5,X1,hp,,
    6,X2,,microsoft azure linux,t-8
    """
  result = run_on(rules_text, [("a.csv", a)], "csv")
  expect result.exit_code == 0 and result.stdout == """
    entry number,source records,serial,serial from,maker,maker from,os,os from,tag,tag from,disputed fields
    "1","a:1; a:2; a:3; a:4; a:5","X1","a:1","HP","a:3","Windows 11 Pro","a:2","7","a:1",""
    2,a:6,X2,a:6,,,Microsoft Azure Linux,a:6,t-8,a:6,

    """
}

test "a space in a prefix or a suffix fits any one space" with scenarios {
  rules_text = """
    field name
    field os
    source a
    strip name: suffix " (old)"
    strip os: prefix "Microsoft Windows "
    match "name": same name
    """
  a = """
    id,name,os
    1,db\t(old),Microsoft\u{a0}Windows 11
    2,db,"Microsoft\r\nWindows\t11"
    3,db(old),
    """
  result = run_on(rules_text, [("a.csv", a)], "csv")
  expect result.exit_code == 0 and result.stdout == """
    entry number,source records,name,name from,os,os from,disputed fields
    "1","a:1; a:2","db","a:1","11","a:1",""
    2,a:3,db(old),a:3,,,

    """
}

test "machines with no wireless card don't merge on its label" with scenarios {
  rules_text = """
    field mac: code, split ";"
    source a
    strip mac: prefix "eth0: ", prefix "wlan0: "
    match "mac": same mac
    """
  a = "id,mac\n1,eth0: aa-01;wlan0: \n2,eth0: bb-02;wlan0: \n3,wlan0:;eth0: bb-02\n"
  result = run_on(rules_text, [("a.csv", a)])
  expect result.exit_code == 0 and result.stdout == """
    Sources
      a: 3 records

    Entry 1: a:1
      mac  aa-01  a:1 (written "eth0: aa-01")

    Entry 2: a:2, a:3
      mac  bb-02  a:2 (written "eth0: bb-02")
      round 1, match "mac": a:2 + a:3
        same mac: a:2 has "bb-02" (written "eth0: bb-02") and a:3 has "bb-02" (written "eth0: bb-02")

    3 records became 2 entries. 0 conflicts need a person.

    """
}

test "labels alone are a gap, but beside a value they still need their space" with scenarios {
  rules_text = """
    field serial
    field os
    source a
    strip serial: prefix "SN: ", suffix " (south)"
    match "serial": same serial
    """
  a = """
    id,serial,os
    1,SN: ,a
    2,sn:,b
    3, (south),c
    4,SN: (south),d
    5,SN: 7 (south),e
    6,7,e
    7,SN:7,f
    8,7(south),g
    """
  result = run_on(rules_text, [("a.csv", a)], "csv")
  expect result.exit_code == 0 and result.stdout == """
    entry number,source records,serial,serial from,os,os from,disputed fields
    1,a:1,,,a,a:1,
    2,a:2,,,b,a:2,
    3,a:3,,,c,a:3,
    4,a:4,,,d,a:4,
    "5","a:5; a:6","7","a:5","e","a:5",""
    6,a:7,SN:7,a:7,f,a:7,
    7,a:8,7(south),a:8,g,a:8,

    """
}

test "labels are gaps where strips overlap, and ignore covers one that has the separator"
    with scenarios {
  rules_text = """
    field serial
    field mac: code, split " ", ignore "Wireless LAN:"
    source a
    strip serial: prefix "S", prefix "SN: ", suffix " south"
    strip mac: prefix "eth0: "
    match "serial": same serial
    match "card": same mac
    """
  a = """
    id,serial,mac
    1,south,Wireless LAN: aa
    2,SN:south,eth0: bb Wireless LAN:
    3,S7 south,eth0:
    4,SN: 7,Wireless LAN:

    """
  result = run_on(rules_text, [("a.csv", a)], "csv")
  expect result.exit_code == 0 and result.stdout == """
    entry number,source records,serial,serial from,mac,mac from,disputed fields
    1,a:1,,,aa,a:1,
    2,a:2,,,bb,a:2,
    "3","a:3; a:4","7","a:3","","",""

    """
}

test "a value that's bad once it's stripped is shown both ways" with scenarios {
  rules_text = "field memory: number\nsource a\nstrip memory: suffix \"GB\""
  expect run_on(rules_text, [("a.csv", "memory\n1.5 GB")])
    == refusal(`a.csv:2: memory: "1.5" isn't a whole number (written "1.5 GB")`)
}

test "a value that's still a bad number once it's stripped stops the run" with scenarios {
  rules_text = """
    field memory: number
    source a
    strip memory: suffix "GB"
    """
  a = "id,memory\n1,16 GB\n2,1.5 GB\n"
  expect run_on(rules_text, [("a.csv", a)])
    == refusal(`a.csv:3: memory: "1.5" isn't a whole number (written "1.5 GB")`)
}

fn run_on_kinds(rules_text: Str) -> CommandResult {
  run_on(rules_text, [("a.csv", "id,kind\n1,laptop\n"), ("b.csv", "id,kind\n1,Notebook\n")])
}

test "a mistake in an alias stops the run at its line" with scenarios {
  chain = """
    field kind
    source a
    source b
    alias kind "desktop" in a: "9"
    alias kind "laptop" in b: "9", "Notebook"
    alias kind "portable": "Laptop"
    """
  expect run_on_kinds(chain)
    == refusal(`m.rules:6:24: line 5 already makes this a spelling of "laptop"`)

  gap = """
    field kind: ignore "unknown"
    source a
    source b
    alias kind "laptop": "Notebook"
    alias kind "other": "Unknown"
    """
  expect run_on_kinds(gap)
    == refusal("m.rules:5:21: this counts as a gap in kind, so no record has it")
}

test "a veto that an alias would turn off stops the run" with scenarios {
  rules_text = """
    field kind
    source a
    source b
    veto "notebook or server": either kind is "Notebook" and either kind is "server"
    alias kind "laptop" in b: "notebook"
    """
  expect run_on_kinds(rules_text)
    == refusal(`m.rules:4:43: in b, "Notebook" becomes "laptop", so this test would miss it`)
}
