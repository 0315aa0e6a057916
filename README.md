# reconcile

reconcile is a command that combines overlapping CSV inventories, such as two IT departments' lists
of laptops and servers. You write rules that say when two records describe one machine, when they
can't, and which source to trust for each field. It merges the records that match, and tries the
merged entries again until nothing more joins. Then it prints the combined inventory, the evidence
for every merge, and the conflicts that need a person.

It never loses a record, never breaks a veto, and names the source of every value that it keeps.
[Those three promises are proved](#whats-proved-and-whats-tested), but reading your rules and files
is mostly only tested, and has some [limits](#limits).

## A small example
Build the program with `stet build`, which writes tmp/main. Then save these rules as laptops.rules:

    field serial: code
    field hostname: host
    field owner

    source north
    source south

    match "serial": same serial
    match "name and owner": same hostname and same owner
    veto "two serials": different serial

    keep owner: from north

Each *source* is a file, and each of its rows is a *record*. Save this as north.csv:

    id,serial,hostname,owner
    1,C02-XK1,,Ann Lee
    2,PF-201,spare,IT

Save this as south.csv:

    id,serial,hostname,owner
    101,c02xk1,ann-mbp,alee
    102,,ann-mbp,Ann Lee
    103,PF-305,spare,IT

Give the program the rules, and then a file for each source, in any order:

    tmp/main laptops.rules north.csv south.csv

It prints this report:

    Sources
      north: 2 records
      south: 3 records

    Entry 1: north:1, south:101, south:102
      serial    C02-XK1  north:1
      hostname  ann-mbp  south:101
      owner     Ann Lee  north:1
                         over "alee" of south:101, by "from north"
      round 1, match "serial": north:1 + south:101
        same serial: north:1 has "C02-XK1" and south:101 has "c02xk1"
      round 2, match "name and owner": north:1 (with 1 more) + south:102
        same hostname: south:101 has "ann-mbp" and south:102 has "ann-mbp"
        same owner: north:1 has "Ann Lee" and south:102 has "Ann Lee"

    Entry 2: north:2
      serial    PF-201  north:2
      hostname  spare   north:2
      owner     IT      north:2

    Entry 3: south:103
      serial    PF-305  south:103
      hostname  spare   south:103
      owner     IT      south:103

    Conflict 1: entries 2 and 3 match, but a veto keeps them apart
      match "name and owner": north:2 + south:103
        same hostname: north:2 has "spare" and south:103 has "spare"
        same owner: north:2 has "IT" and south:103 has "IT"
      veto "two serials"
        different serial: north:2 has "PF-201" and south:103 has "PF-305"

    5 records became 3 entries. 1 conflict needs a person.

An *entry* is a group of records that describe one machine. In entry 1, south:102 has no serial, and
matches neither of the other records by itself. Once those two have merged on their serial, their
entry has both its hostname and its owner, so it joins them in round 2.

The two spare laptops match as well, but the *veto* keeps them apart, so they're listed as a
*conflict*. To confirm that they're two machines, add the line `apart north:2, south:103` to the
rules.

## Running it
The report is text, unless you add `--format json` or `--format csv`. JSON has all that the text
has. CSV has just the inventory, with a summary on standard error. These commands run a larger
example, and the first prints [example/report.txt](example/report.txt):

    tmp/main example/machines.rules example/north.csv example/south.csv
    tmp/main example/machines.rules example/*.csv --format json
    tmp/main example/machines.rules example/*.csv --format csv

The exit code is 0 if all is settled, 1 if a conflict needs a person, 2 if the input can't be used
and 3 if output was lost. A reader that stops early, as `head` does, ends the program with 141.

## The rules
A statement starts at the left margin, an indented line continues it, and `#` starts a comment.
Declare a name before you use it. In quotes, write `\"`, `\\` and `\t` for a quote, a backslash and
a tab. [example/machines.rules](example/machines.rules) uses the commonest statements.

### Fields

    field owner
    field mac: code, split ";", ignore "N/A", ignore "unknown"

| Kind | Two values are the same if they're equal |
|-|-|
| `text`, the default | apart from case and the amount of space |
| `exact` | apart from space at either end |
| `code` | in their letters and digits, whatever the case |
| `host` | before the first dot, whatever the case. An IP address, or any name that starts with two numbers, is compared whole |
| `number` | as whole numbers |
| `date` | as moments, written as `2026-11-30` or `2026-11-30T09:00:00Z` |

`split` lets a cell list several values, and one that it lists twice counts once. `ignore` names a
*placeholder*. A blank or a placeholder is a *gap*, which means that the record has no value there.

A space in a separator fits any one space in the cell, in every kind of field. That includes a tab,
a no-break space and a line break, and CR LF counts as one. So `split " "` also reads a list that
has one value on each line, while `split "\t"` splits only at tabs.

Invisible characters, such as a zero-width space, a soft hyphen or NUL, are read as if they weren't
there. That goes for values of every kind, for those after `is` and `ignore`, and for the names of
columns, but not for ids. Tabs and line breaks are spaces.

A value keeps the spelling that its record gave it, unless a strip or an alias changes it. JSON has
that spelling exactly. Text shows a tab, a line break, any other control character or a direction
mark as U+FFFD (�), in values and in ids, so that a cell can't add a line or control the terminal.

### Sources

    source north
    source south in "export.csv" split ";": id from "Asset Tag", owner from "User"
    source scan: id from "Tag", serial absent, kind absent

A source reads the file on the command line that has its name, such as north.csv, or whose path ends
with the name after `in`. Files are UTF-8, with a header, and `split` sets their separator. A field
comes from the column of its own name (`Last Seen` will do for `last_seen`), unless `from` names
another. The report lists the fields that a file lacks, and the columns that weren't used.

If a veto tests a field that some file has no column for, the run stops, since a misnamed column
would turn the veto off. Name the column with `from`, or say with `absent` that the file really
lacks the field, so that its records have a gap there. If the file does have a column for that
field, `absent` stops the run. A field that no veto tests may lack a column, with or without it.

A record is called SOURCE:ID. If there's no `id` column, it's called by its line, as in north:7.

### Spellings of one value

    strip owner: prefix "CORP\\", suffix "@south.example"
    strip serial in scan: prefix "S"
    alias kind "laptop": "Notebook", "Portable"
    alias kind "server" in south: "23"

These work on declared fields of any kind, and `in` limits one to a source. A field may have many of
each, and their order doesn't matter. Each value, or item of a list, that isn't already a gap is
read under the statements that apply to its source:

1. If it's the same, by its field's kind, as one of an alias's spellings, it becomes that alias's
   name, and is done. The name counts as a spelling too.
2. Otherwise the longest prefix that fits is removed, then the longest suffix that fits the rest,
   once each. They fit character by character, ignoring invisible ones, the space around the value
   and, except in an `exact` field, case. A space fits any one space, as it does in a separator. A
   stripped value also loses its invisible characters and the space at either end.
3. What's left is a gap if it's blank or ignored. Otherwise step 1 is tried once more.

A *label* is a prefix without the space that ends it, or a suffix without the space that starts it.
That space needn't be there if nothing else of the value is left. So under `prefix "SN: "` and
`suffix " (south)"`, the values `SN:`, `(south)` and `SN: (south)` are gaps, while `SN:7` and
`7(south)` stay as they are.

Only then can a bad number or date stop the run, so `suffix "GB"` lets `16 GB` be a number. Matches,
vetoes and preferences see only the result. Items of one cell that become one value count once, as
the first.

Every format shows the result. If the record wrote something else, text adds that:

      kind      laptop  north:N-1 (written "Notebook")

In JSON, an object with `value` then ends with `written`. A record's `values` in evidence are
followed by `written`, which lists them all as they were written, if any differs. CSV adds nothing.

These are mistakes in the rules:
- a blank prefix or suffix
- an alias's name or spelling that's a gap, a list, or a bad number or date
- two aliases that apply to one source and share a spelling, unless their names are written exactly
  alike. So there are no chains
- a value after `is` that these steps would turn into a gap or a different value in any source,
  since the test would miss those records

### Matches and vetoes

    match "name and owner": same hostname and same owner
    veto "two serials": different serial
    veto "each list names a machine once": same source

| Test | It passes if |
|-|-|
| `same FIELD` | the two have a value in common |
| `different FIELD` | each has a value, and they have none in common. Only a veto can use it |
| `both FIELD is "x"` | each has that value |
| `either FIELD is "x"` | at least one has that value |

The built-in field `source` holds the name of a record's source. A veto covers two **records** that
pass all of its tests. A match compares two **entries**, using every value of all their records, and
needs at least one `same`.

List the strongest match first. Each round uses the first match that can merge anything. It links
the entries that match and have no veto between them, and merges each linked group, unless a veto
covers two records anywhere in that group. Such a group waits, in case another match settles it.

### Which value survives

    keep owner: from north, from south
    keep hostname, os: latest last_seen, from south

Each preference breaks the ties that the earlier ones leave, and a gap never beats a value.

| Preference | Prefers the value |
|-|-|
| `from SOURCE` | from that source |
| `latest FIELD`, `earliest FIELD` | from the record with that date. One that has no date comes last |
| `highest FIELD`, `lowest FIELD` | the same, for a number |
| `longest` | with the most characters, not counting invisible ones |
| `commonest` | that the most records give, of those that are still tied |

If different values remain, the field is disputed and gets none of them. To keep them all, end with
`all`, as in `keep hostname: all`. A field with `split` always does that.

### Conflicts
| The report says | To settle it |
|-|-|
| entries are linked by matches, but can't all be one | say which are `together`, or `apart` |
| entries match, but a veto keeps them apart | confirm it with `apart`, or correct the record or the veto |
| no rule decides a field | `choose` the value, add a preference, or correct the record |

Decisions go in the rules file and name records by id. They never overrule a veto. These settle the
larger example's four conflicts:

    together north:N-3, south:104
    apart north:N-3, north:N-4
    apart north:N-5, south:106
    choose os "Ubuntu 24.04" for north:N-5

Put an id in quotes if it has anything but ASCII letters, digits, `_`, `-` and `.`, as in
`north:"PC #2"`.

A `choose` statement is a *choice*. The entry that ends up with that record keeps that value in that
field, whatever the preferences say. Any record of the entry may be named. Write the value as the
inventory shows it, since strips and aliases don't apply to it. Its field's kind says what's the
same value. It's printed as the first record with that value has it, and each other value is listed
as having lost:

      os        Ubuntu 24.04       south:105
                                   over "Ubuntu 22.04" of north:N-5, by "choose"

A choice changes no merge, no other field and no other entry, so choosing a date doesn't affect
`latest`. Choices can come in any order, and repeating one is harmless. These stop the run:
- a built-in or undeclared field, or one that keeps several values, by `split` or `all`
- a gap, or a bad number or date
- a record that doesn't exist, or whose source has no ids
- different values for one field of one entry
- a value that no record of the entry has, since every value has to name its source. To use a new
  value, put it in a row of a source of your own, and say that the row is `together` with the entry

## Limits
These can give a wrong answer without a warning.

**In the rules**
- If you comment out just the first line of a veto, its indented lines join the statement above, and
  can weaken that veto too. Comment out every line.
- A lone CR doesn't end a comment, so a veto that follows one is dropped.

**In the files**
- Ditto marks can swallow a record. The rows `2,b,"` and `3,c,"` are valid CSV for one row.
- A header that's repeated further down, as when two exports are joined, becomes a record.
- A file that's cut just after its last comma is accepted. The lost value is a gap, so no veto acts
  on it.

**In hosts**
- `St. Paul PC` and `St. Louis PC` are the same host, since they agree before the first dot. So are
  `[10.1.1.1]` and `[10.2.2.2]`.
- `choose` can't pick a domain. Choosing `db1.south` prints `db1.north` if an earlier record of the
  entry has that.

**In lists**
- A list is split before it's stripped, so a label with the separator inside it never fits. With
  `split " "` and `prefix "Wireless LAN: "`, records match on `Wireless`. Add
  `ignore "Wireless LAN:"`, since a placeholder can span several items.
- A whole cell that spells a placeholder is a gap. With `code, split ",", ignore "12"`, the list
  `1,2` is lost.
- A placeholder only spans items if it's written with the separator. With
  `code, split "/", ignore "n.a."`, the cell `N/A` is a gap, but `a1/N/A` holds `N` and `A` too.
- A placeholder is missed if a strip empties an item in the middle of it. With `split "/"`,
  `ignore "N/A"` and `prefix "eth:"`, the cell `N/eth:/A` holds `N` and `A`.
- A placeholder that starts or ends with the separator is missed in a stripped value that's alone in
  its cell. With `split ";"`, `ignore "x;"` and `prefix "eth:"`, the cell `eth:x` holds `x`.

**After `is`**
- Strips are only checked against the spelling that's in the rules. With `prefix "SN-"` on a code,
  `either serial is "SN123"` is accepted, and misses a record that has `SN-123`.

## What's proved, and what's tested
### The three promises
[SPEC.md](SPEC.md) makes three promises, and each is proved for any rules and any records:
1. **Every record is in exactly one entry,** and no entry lists anything else.
2. **Records that a veto covers never end up together,** whatever chain of matches links them.
3. **Every kept value names its source,** and a record of its entry that really has that value in
   that field. So does every disputed value. Any note of what the record wrote stays with it.

The proofs start once the rules and the files have been read, and end at the report that all three
formats are printed from. So a veto can't act on a value that was misread. The first two promises
also rely on ids being unique, which every run checks.

No proof says that the records of an entry really match, that a file's values were read correctly,
that the right spellings count as the same value, or that the report is printed correctly. Nor does
any say that good input is accepted, or that a run finishes without crashing. Those are only tested.

### Also proved of the report
- If any record of an entry has a value in a field, that field has a kept or a disputed value.
- After a choice, the entry with that record keeps just the chosen value in that field, with no
  dispute.
- Everywhere else, the values that survive are exactly those that the field's preferences leave,
  taken in order, each shown once. They're disputed just when there are several and the field
  doesn't keep them all. Counting a value's characters for `longest` is only tested.

### Proved of one step
Each of these is proved of one step of a run. That the steps are put together correctly is only
tested.
- **No match goes unnoticed.** If two final entries still match and no veto separates them, one
  conflict lists them both. If a veto does, each is in some conflict, not always the same one,
  unless they've been set `apart`. The report has as many conflicts as merging found, plus one for
  each disputed field. What it says in them is only tested.
- **No match, veto, `together`, `apart` or `choose` is dropped from the rules,** and the matches and
  the vetoes keep their order. Finding where each statement starts, and reading what it says, are
  only tested.
- **A missing column can't turn off a veto.** A file is only accepted if each declared field that a
  veto tests has a column, or is `absent`. That it's the right column is only tested.
- **A cell never gives the same value twice,** and a value that was changed has a note of what was
  written. Splitting a list, losing none of its values, and changing them in the right way are only
  tested.
- **No spelling has two names in one source.** An alias adds its spellings in just its own sources,
  and removes no other alias's. Looking a value up among the aliases is only tested.
- **A strip finds the longest prefix that fits,** and then the longest suffix that fits the rest,
  unless it finds that the value is nothing but labels. Recognizing such a value is only tested. So
  are leaving out case and invisible characters, reading CR LF as one space, and removing what was
  found.
- **A `together` acts as a match, and an `apart` as a veto, on exactly the pairs that it names,**
  and neither changes a record's values. That assumes that ids are unique, that each decision has a
  line of its own, and that only the rules can make one. That a `together` is reported when an
  `apart` contradicts it is only tested.
- **A choice is only accepted if its record exists.** After merging, it only stops the run if no
  record of its entry has the value, or if another choice gives that field a different one. Which
  line is reported, and that choices change no merge, are only tested.

### Checked on every run
- Merging has gone on until nothing more joins. A last search, which is proved to miss no match,
  finds each group that's still linked, and the run crashes if no veto holds that group up. That
  this never happens is only tested.
- No two records of a source have the same id.

### Only tested
The whole command runs on generated rules and files, with up to four sources and 15 records, every
kind of field, test and preference, decisions, choices, strips, aliases, missing columns and
invisible characters. Its JSON is checked against a separate slow model, and its text and CSV
against the JSON. Beyond what's proved, that and the other generated tests cover:
- reading the rules and the files, and passing them from one stage to the next
- which cells and items of a list are gaps, which spellings are the same value, and the order of
  numbers and dates
- what strips and aliases make of a value, in any order, and which of them and of the values after
  `is` are mistakes
- that a list has the same items whichever spaces its separators are written with, and that a label
  with no value beside it is a gap
- that the inventory is the same if those replacements are made in the files by hand
- that the rest of the report is the same without the choices, and which choices are mistakes
- that a run stops just when a veto lacks a column that isn't `absent`, and prints no inventory
- that invisible characters change no value, column name, merge or winner
- that the right entries merge, whatever the order of the rows and the files
- that the history is true and complete, and that each conflict is true and needed
- that the search's shortcuts don't change the order of matches, or which vetoed records are shown
- which record's spelling is shown, and the values that lost
- printing, and exit codes 0 and 1

Examples test the error messages, exit codes 2 and 3, the layout and the escaping. A script checks
that each format lists every record once, for 300,000 records, with and without 10,000 aliases, and
for one entry of 3,000. It also runs 150,000 choices. Three more limit the time of runs with many
`ignore`s, with repeated scans, and with matches on several fields. Another runs the small example
from this page.

## Speed
300,000 records take about 2 seconds and 800 MB. These take a few seconds too:
- 1,000 `ignore`s, 10,000 aliases or 150,000 choices, which add almost nothing
- 300 scans of 1,000 machines whose addresses get reused
- a match on several fields, even if thousands of records share each single value

These are still slow:
- **Thousands of records that all match one another,** whether or not a veto keeps them apart. The
  time grows with the square of their number. 10,000 took 1 to 6 seconds and 30,000 up to a minute,
  so `ignore` a placeholder that's more common than that.
- **Entries of thousands of records,** for the same reason. 100 entries of 3,000 took 24 seconds.
- **Many rounds beside vetoed records.** Their work is repeated in each round that changes an entry
  which matches them. 1,000 of them, beside an entry that gained one record in each of 1,000 rounds,
  took 16 seconds.
- **Thousands that pass all of a match's `same` tests,** and are only told apart by `either`. Each
  is compared with all the others.
- **A match on several fields, where entries have many common values in each.** An entry is compared
  with all that share its rarest field if the other fields give it over 64 combinations of values.
  20,000 such records took 4 seconds, and that grows with the square.
- **Many large entries that match, under a veto that few of their records set off,** if it tests a
  field that differs from record to record. With `same day and different serial`, and serials in
  just the last of 100 scans of 1,000 machines, a run took 27 seconds.
- **Setting hundreds of records `apart` a pair at a time.** 600 that share a value take minutes. One
  `apart` that names them all is quick.
- **Many prefixes and suffixes,** since each is tried on every value of its field. 1,000 of them add
  1 or 2 seconds to 300,000 records.

## Working on the code
`stet prove` checks the proofs, and `stet test --scripts` runs the tests. [NOTES.md](NOTES.md) has
the rules that must always hold, and the finer points that this page leaves out. A run goes through
the modules of src/ in this order, starting from main.stet:

| Step | Start at | It's helped by |
|-|-|-|
| Read the rules | parser.stet | tokens, rules |
| Read each file | records.stet | decisions |
| Read each cell | cells.stet | placeholders, spellings, values |
| Merge | merging.stet | search, whose header explains the rest |
| Settle each field | inventory.stet | survival |
| Print | report.stet | text_output, csv_output |

A module's tests are beside it. Those of the whole command are in src/main.tests and src/command/,
where generated.tests has the generated ones. The scripts in test/ run the built program.
