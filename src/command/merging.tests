// Runs the command on matches, vetoes and decisions, and checks its entries and its conflicts.
import server/scenarios
import ../main { run_on }

test "a match on two fields uses the values of all of an entry's records" with scenarios {
  rules_text = """
    field serial
    field site
    field rack
    field ip: host
    source a
    match "serial": same serial
    match "place": same site and same rack
    match "address": same ip
    veto "two serials": different serial
    keep ip: all
    """
  a = """
    id,serial,site,rack,ip
    1,S1,north,,10.0.0.1
    2,S1,,4,10.0.0.2
    3,,north,4,
    4,S2,north,5,10.0.0.3
    5,S2,,,10.0.0.1
    6,,south,4,
    """
  result = run_on(rules_text, [("a.csv", a)])
  expect result.exit_code == 1 and result.stdout == """
    Sources
      a: 6 records

    Entry 1: a:1, a:2, a:3
      serial  S1        a:1
      site    north     a:1
      rack    4         a:2
      ip      10.0.0.1  a:1
              10.0.0.2  a:2
      round 1, match "serial": a:1 + a:2
        same serial: a:1 has "S1" and a:2 has "S1"
      round 2, match "place": a:1 (with 1 more) + a:3
        same site: a:1 has "north" and a:3 has "north"
        same rack: a:2 has "4" and a:3 has "4"

    Entry 2: a:4, a:5
      serial  S2        a:4
      site    north     a:4
      rack    5         a:4
      ip      10.0.0.3  a:4
              10.0.0.1  a:5
      round 1, match "serial": a:4 + a:5
        same serial: a:4 has "S2" and a:5 has "S2"

    Entry 3: a:6
      site  south  a:6
      rack  4      a:6

    Conflict 1: entries 1 and 2 match, but a veto keeps them apart
      match "address": a:1 (with 2 more) + a:4 (with 1 more)
        same ip: a:1 has "10.0.0.1" and a:5 has "10.0.0.1"
      veto "two serials"
        different serial: a:1 has "S1" and a:4 has "S2"

    6 records became 3 entries. 1 conflict needs a person.

    """
}

test "a match can ask for a value, and preferences can take the earliest or the lowest"
    with scenarios {
  rules_text = """
    field site
    field kind
    field note
    field bought: date
    field port: number
    source a
    match "switch": same site and both kind is "switch"
    keep note, bought: earliest bought
    keep port: lowest port
    """
  a = """
    id,site,kind,note,bought,port
    1,hq,switch,new,2026-05-01,9
    2,hq,Switch,=A1,2024-01-01,10
    3,hq,laptop,,,

    """
  result = run_on(rules_text, [("a.csv", a)], "csv")
  expect result.exit_code == 0 and result.stdout == """
    entry number,source records,site,site from,kind,kind from,note,note from,bought,bought from,port,port from,disputed fields
    "1","a:1; a:2","hq","a:1","switch","a:1","'=A1","a:2","2024-01-01","a:2","9","a:1",""
    2,a:3,hq,a:3,laptop,a:3,,,,,,,

    """
}

test "a record that could go either way is listed with the veto that holds it up" with scenarios {
  rules_text = """
    field serial
    field mac: code, split ";"
    source a
    match "card": same mac
    veto "two serials": different serial
    """
  a = "serial,mac\nX1,aa\n,aa;bb\nX2,bb\n"
  result = run_on(rules_text, [("a.csv", a)])
  expect result.exit_code == 1 and result.stdout == """
    Sources
      a: 3 records

    Entry 1: a:2
      serial  X1  a:2
      mac     aa  a:2

    Entry 2: a:3
      mac  aa  a:3
           bb  a:3

    Entry 3: a:4
      serial  X2  a:4
      mac     bb  a:4

    Conflict 1: entries 1, 2 and 3 are linked by matches, but can't all be one
      match "card": a:2 + a:3
        same mac: a:2 has "aa" and a:3 has "aa", "bb"
      match "card": a:3 + a:4
        same mac: a:3 has "aa", "bb" and a:4 has "bb"
      veto "two serials"
        different serial: a:2 has "X1" and a:4 has "X2"

    3 records became 3 entries. 1 conflict needs a person.

    """
}

test "an apart settles a match, but is a conflict if it contradicts a together" with scenarios {
  rules_text = """
    field host
    source a
    match "name": same host
    apart a:1, a:2
    together a:3, a:4
    apart a:3, a:4
    """
  a = "id,host\n1,web\n2,web\n3,db\n4,mail\n"
  result = run_on(rules_text, [("a.csv", a)])
  expect result.exit_code == 1 and result.stdout == """
    Sources
      a: 4 records

    Entry 1: a:1
      host  web  a:1

    Entry 2: a:2
      host  web  a:2

    Entry 3: a:3
      host  db  a:3

    Entry 4: a:4
      host  mail  a:4

    Conflict 1: entries 3 and 4 match, but a veto keeps them apart
      match "together": a:3 + a:4
        same manual decision: a:3 has "line 5" and a:4 has "line 5"
      veto "apart"
        same manual decision: a:3 has "line 6" and a:4 has "line 6"

    4 records became 4 entries. 1 conflict needs a person.

    """
}
