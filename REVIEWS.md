# Reviews

## 2027-01-09, at c127981

### What was tried
- 6,000 random worlds of up to 45 records, with matches, vetoes, decisions, preferences and choices,
  each in two orders of rows and files, against a new model written from README.md. It compared the
  entries, one field's kept, disputed and lost values, the size of each history, and which entries
  are in conflicts. Nothing differed.
- `choose` on text, host, date and exact fields, with aliases, with `keep`, and with its mistakes.
- Extreme dates and numbers, odd hosts and codes, placeholders in lists, and formulas and terminal
  escapes in values.
- Files with byte-order marks, other encodings and line endings, and stray quotes. Files that were
  empty, cut short, doubled, linked or piped from the program itself. A full and a closed output.
- Up to 300,000 records, 100 fields, 100,000 decisions, 1,000 placeholders and a cell of 20 MB.

Nothing crashed or lost a record, and no bug was found in `choose`.

### Bugs, worst first
**1. `split " "` doesn't split at a line break or a tab, so a veto or a match silently misses.**

    field host
    field tags: split " "
    source a
    match "name": same host
    veto "laptop or server": either tags is "server" and either tags is "laptop"

with this a.csv:

    id,host,tags
    1,build,"server
    linux"
    2,build,laptop

Right: two entries, one conflict and exit code 1, since README.md says "Tabs and line breaks are
spaces". Seen: one entry, "0 conflicts need a person" and exit code 0, with `server`, the line break
and `linux` as one tag. Likewise, with `field mac: code, split " "` and `same mac`, a cell with a
tab or a line break between `aa-01` and `aa-02` doesn't match `aa-02`. Spreadsheets often list one
value on each line of a cell, and no other `split` can be written for that, since quotes can't hold
a line break. Also, `suffix " (old)"` doesn't fit where the value has a tab for that space.

**2. A long list of `ignore`s turns a second into minutes.** A large fleet could well have to ignore
the addresses of 1,000 shared docks, and `ignore` is what README.md advises for shared values.

    awk 'BEGIN { print "mac"; for (i = 0; i < 300000; i++) printf "b4-96-91-%06x\n", i / 2 }' > a.csv
    awk 'BEGIN { printf "field mac: code, split \";\""
      for (i = 0; i < 1000; i++) printf ",\n  ignore \"00-e0-4c-%06x\"", i
      print "\nsource a\nmatch \"mac\": same mac" }' > rules

Right: a few seconds, as README.md gives for 300,000 records, even with 10,000 aliases. It warns of
no cost for `ignore`. Seen: 105 s, against 12 s with 100 of them and 0.6 s with none, for the same
output.

**3. A match on several ordinary fields takes minutes, though each record matches just one other.**

    awk 'BEGIN { print "site,row,rack,slot,place"
      for (i = 0; i < 160000; i++) { m = int(i / 2)
        s = int(m / 4000); w = int(m / 200) % 20; r = int(m / 10) % 20; u = m % 10 + 10 * (r % 4)
        print s "," w "," r "," u "," s "-" w "-" r "-" u } }' > a.csv

Declare those five fields and `source a`, and add
`match "place": same site and same row and same rack and same slot`. Right: seconds, since
`same place` gives the same CSV in 0.9 s. Seen: 155 s. The owner has accepted the time taken when
many records share a value, so may accept this too. But no value here is in more than 8,000 records,
a number for which README.md suggests a few seconds, and none is a placeholder to `ignore`.

**4. A placeholder is missed if a strip empties an item in the middle of it.** This is unlikely in
real data. With `field m: split "/", ignore "N/A"`, `strip m: prefix "eth:"` and `same m`, take two
records that have `N/eth:/A`. Right: two entries, by rule 9 of NOTES.md, since the cell that's
stripped by hand, `N//A`, is a gap. Seen: they merge on `N` and `A`, with exit code 0.

### For the owner to decide
Each of these was seen. They're documented or may be deliberate, but could hurt a user.
- `choose` refuses a value that no record of the entry has, such as a third answer from a machine's
  owner. That's the open question in NOTES.md.
- `choose h "db1.south"` on a `host` field prints `db1.north` if an earlier record has that, and
  doesn't mention the difference. So a person can't choose the domain.
- A whole cell that spells a placeholder is a gap. With `code, split ",", ignore "12"`, the list
  `1,2` vanishes, and a `different` veto lets its record merge with one that has `3`.
- As codes, `X²` and `X³` are the same, and so are `कि1` and `की1`. Their records merge.
- As hosts, `[10.1.1.1]` and `[10.2.2.2]` are the same, and so are `St. Louis PC` and `St. Paul PC`.
- In a rules file, a lone CR doesn't end a comment, so a veto after it is dropped with no warning.
  In a CSV file, a lone CR stops the run.
- Ids that differ only in an invisible character are two records, whose names look the same.
- A header that's repeated further down a file, as when two exports are joined, becomes a record.
- A file that's cut just after its last row's last comma is accepted. The lost value is a gap, so a
  veto on it doesn't act.
- Two columns with the same name stop the run even if neither is used. The message doesn't name them.
- 30,000 records that share a value took 65 s, and 50,000 records of 100 fields took 2 GB.

## 2027-01-09, a second review, at bc0be97
The code is the same as above. This looked where that review didn't, and doesn't repeat its findings.

### What was tried
- 1,500 random worlds of up to 60 records, each settled as README.md advises, by adding `apart` and
  `choose` until the exit code was 0. At each step, every piece of evidence was checked against the
  file, and every history was replayed. All were true, and every world could be settled.
- 8,000 random fields with odd separators, placeholders, strips and aliases, each run again with
  invisible characters added and its strips and aliases reversed. No entry or value changed.
- 20,000 damaged copies of the example's rules. None crashed, and none that was refused printed an
  inventory.
- Labels with no value, commented-out rules, ditto marks, line numbers after cells of several lines,
  leap seconds, Turkish and Greek case, odd file names, and formulas inside CSV lists.
- Other large shapes: repeated scans, one record that matches 10,000, long notes beside long lists,
  2,000 sources, 200 matches, 1,225 vetoes and 179,700 `apart`s.

### Bugs, worst first
**5. A prefix that ends in a space isn't removed if no value follows it, so unrelated machines merge
on the label.**

    field mac: code, split ";"
    source a
    strip mac: prefix "eth0: ", prefix "wlan0: "
    match "mac": same mac

with the file from `printf 'id,mac\n1,eth0: aa-01;wlan0: \n2,eth0: bb-02;wlan0: \n' > a.csv`, in
which neither machine has a wireless card.

Right: two entries. The item `wlan0: ` is exactly the prefix, space and all, so removing it by hand
leaves a gap (rule 9 of NOTES.md). Seen: one entry, matched on the address `wlan0:`, with "0
conflicts need a person" and exit code 0. It needs no list: `prefix "SN: "` merges cells that hold
`SN: `, though `prefix "SN:"` makes them gaps. So does `suffix " (south)"` with ` (south)`.
README.md's "ignoring ... the space around the value" can be read as allowing this, but it's hard to
see an owner wanting it.

**6. Repeated scans of 1,000 machines take four minutes if their addresses get reused.**

    python3 -c 'import random; random.seed(1); print("serial,ip")
    for day in range(300):
      for m, n in enumerate(random.sample(range(65000), 1000)): print(f"S{m},10.0.{n >> 8}.{n & 255}")' > a.csv

with these rules:

    field serial
    field ip: host
    source a
    match "serial": same serial
    match "address": same ip
    veto "two serials": different serial
    keep ip: all

Right: seconds. README.md gives 2 s for 300,000 records, and only warns of thousands that share one
value or one entry. Here an entry has 300 records, and no address is in more than 17. Seen: 246 s,
to list 999 conflicts. Without the match "address", it takes 2 s. Unlike in bug 3, each match has
just one test.

### For the owner to decide
Each of these was seen. They're documented or may be deliberate, but could hurt a user.
- Commenting out just the first line of a veto gives its indented lines to the veto above. With the
  lines below, two laptops of one source that match are merged, with exit code 0.

      veto "one list": same source
      # veto "kinds": either kind is "laptop"
        and either kind is "server"

- Ditto marks can swallow a record. The rows `2,b,"` and `3,c,"` are valid CSV for one row, so
  record 3 is in no entry. If that column isn't used, only the count of records shows it.
- Inside a list, a placeholder that spans items has to be spelled with the separator. With
  `code, split "/", ignore "n.a."`, the cell `N/A` is a gap, but `a1/N/A` and `b2/N/A` merge on `N`.
- The check of a value after `is` only tries the spelling in the rules. With `prefix "SN-"` on a
  code, a veto on `either serial is "SN123"` is accepted, and misses a record that has `SN-123`.
- Each conflict repeats the whole of a list. One switch that lists the addresses of 10,000 laptops,
  and is vetoed from them, turns a file of 0.4 MB into 1.9 GB of text, and takes 5.8 GB of memory.
  CSV output, which prints no conflicts, still takes 4 GB.
- Text pads each line of an entry to its longest value. 5,000 records, each with a note of 2,100
  characters and a list of 300 packages, gave 3.2 GB of text, against 86 MB of JSON.
- Setting 600 records that share a value `apart`, a pair on each line, took 156 s. One `apart` that
  names them all takes under a second.
- Text shows a tab or a line break in a value or an id as U+FFFD, though README.md says that a value
  is printed as it's written. No decision can name an id that has a line break.
- As text, the Turkish `Işık` and `IŞIK` are different, though they differ only in case.
- With the columns `Host Name` and `host_name`, and `label from "Host Name"`, the field `host_name`
  stops the run as having two columns, though the first is given to another field.
