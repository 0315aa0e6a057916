import ./helpers { report_for }

test "an entry shows its values, what they won over, and its history" {
  expect write(report_for("x,old,DOS\n,new,", "X,new,BSD")) == """
    Sources
      a: 2 records
      b: 1 record

    Entry 1: a:2, a:3, b:2
      serial  x    a:2
      host    new  b:2
                   over "old" of a:2, by "from b"
      os      ?    disputed
      round 1, match "serial": a:2 + b:2
        same serial: a:2 has "x" and b:2 has "X"
      round 2, match "host": a:2 (with 1 more) + a:3
        same host: b:2 has "new" and a:3 has "new"

    Conflict 1: no rule decides the os of entry 1
      a:2 has "DOS"
      b:2 has "BSD"

    3 records became 1 entry. 1 conflict needs a person.

    """
}

test "a refused merge shows the matches and the veto" {
  expect write(report_for("1,web,\n,web,", "2,web,")).ends_with("""
    Conflict 1: entries 1, 2 and 3 are linked by matches, but can't all be one
      match "host": a:2 + a:3
        same host: a:2 has "web" and a:3 has "web"
      match "host": a:3 + b:2
        same host: a:3 has "web" and b:2 has "web"
      veto "two serials"
        different serial: a:2 has "1" and b:2 has "2"

    Conflict 2: entries 1 and 3 match, but a veto keeps them apart
      match "host": a:2 + b:2
        same host: a:2 has "web" and b:2 has "web"
      veto "two serials"
        different serial: a:2 has "1" and b:2 has "2"

    3 records became 3 entries. 2 conflicts need a person.

    """)
}

test "a cell can't add a line or control the terminal" {
  row = "\"x\nEntry 9\u{1b}[2J\",,"
  page = write(report_for(row, row))
  expect not page.contains("\nEntry 9") and not page.contains("\u{1b}")
}
