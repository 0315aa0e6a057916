# Notes

## Open questions about the spec
- **Should a placeholder that starts or ends with its list's separator be found in a stripped value
  that's alone in its cell?** With `split ";"`, `ignore "x;"` and `prefix "eth:"`, the cell `x` is a
  gap and `eth:x;y` holds just y, but `eth:x` holds x, and records can match on it. That goes
  against rule 9, and isn't one of the two exceptions that the owner has accepted. Writing
  `ignore "x"` avoids it.

## Rules that must always hold
1. No record is lost or counted twice: each is in exactly one entry.
2. Two records that a veto covers are never in one entry, whatever chain of matches links them.
3. Every value in the inventory names a record of that entry which really has it. Every value shown
   is what its record wrote, or what a `strip` or an `alias` makes of that. Text and JSON then show
   both.
4. Merging goes on until nothing more joins. Entries that still match are listed for a person,
   unless a person has already set them apart.
5. Nothing is merged without evidence: an entry's history accounts for all of its records.
6. Nothing is guessed. Reordering rows or files never changes which records end up together, and a
   disagreement that the trust rules don't settle goes to a person.
7. No run gives an inventory while a veto's field has no column in some file, even one with no rows,
   unless the rules say that it's `absent` there.
8. Adding invisible characters to a value never changes which records end up together, or which
   value wins. A list's own separator isn't part of a value, even if it's invisible.
9. Records merge, vetoes act and values win just as if the replacements of `strip` and `alias` had
   been made in the files by hand. The order of those statements doesn't matter. There are two
   exceptions, which are among README.md's limits: a label that has its list's separator inside it,
   and a placeholder that has a label by itself between its items, as in `N/eth:/A`.
10. An inventory follows every `choose`, and they change nothing else in it: no merge, no other
    field and no other entry. If one can't be followed, there's no inventory.
11. Where a separator has a space, matches and vetoes see the same items, whichever kind of space
    the cell has there.
12. A label that's stripped, with no value beside it, never joins two records. The exceptions are
    those of rule 9: a label that has the separator inside it, and `N/eth:/A`.

## Other rules
### Files and columns
- A row whose cells are all blank isn't a record, but one whose values are all stripped away is. A
  row with too few or too many cells stops the run, even if it's a line of spaces.
- A blank id stops the run, as a repeated one does, since skipping its row could turn off a veto.
- `strip` and `alias` never change an id, even if its column is also a field's.
- If two columns could be the one that's wanted, as `id` and `_id` could, the run stops, unless
  `from` gives the exact name of one. Two names that differ only in invisible characters are the
  same name, so `from` can't tell them apart.
- A column that the rules assign to one field isn't also used for the field of its own name, which
  can then be `absent`. The id's column does count for a field of its name.
- `absent` is a mistake in the rules for `id`, `source` or an undeclared field. So is listing a
  field twice in one source, with `from` or with `absent`.
- A file that has no column for any declared field stops the run, even if they're all `absent`.

### Cells
- The invisible characters are Unicode's control and default-ignorable ones, other than its spaces.
  A cell is blank if it has only spaces and invisible characters.
- An invisible character in the middle of a list's separator doesn't hide it, and isn't printed. A
  separator that's itself invisible, as U+001F is, still splits a cell.
- A placeholder is a gap anywhere in a list, even if it has the separator in it, and even if it's
  only there once the items' replacements are made. So with `split "/"`, `ignore "N/A"` and
  `prefix "eth:"`, the cells `a1/N/A` and `a1/eth:N/A` hold just a1. A whole cell that spells a
  placeholder is a gap too.
- A separator, a prefix or a suffix fits one character to one character, apart from CR LF. Only a
  plain space there fits other kinds of space, so a no-break space fits only itself. `ß` doesn't fit
  `ss`, nor `é` an `e` with a combining accent.
- A value is trimmed before its prefix and suffix are fitted, and not again until both are removed.
  So a prefix that starts with a space, or a suffix that ends with one, never fits.
- A label with no value beside it is a gap, even if another strip fits part of it, as `prefix "S"`
  does `south`. So is a prefix's label and then a suffix's, with any amount of space between them or
  none, if the rules give either a space there. Otherwise the longest prefix goes first. With
  `split " "`, the label of `prefix "wlan0: "` is an item by itself, and so a gap.
- A `code` with no letters or digits is a gap. Raised digits and combining signs, such as the vowel
  signs of Hindi, aren't counted as either.
- A date with no time is midnight UTC.
- If a stripped value is a bad number or date, the message shows it both ways.

### Values in the rules
- The value after `is`, and an alias's name and spellings, are read as cells would be, but never
  stripped. So `"a;"` is the one value a, and `"16 GB"` is a bad number even if a `strip` would mend
  it. Two aliases' names that differ only in space aren't written alike.
- A gap, a list, or a bad number or date after `is` stops the run, since the test could never pass.
  So does a value that a `strip` would make a bad one. Every source counts, even where the field is
  `absent`.
- A `strip` needs at least one prefix or suffix, and an `alias` at least one spelling. Without `in`,
  they also apply to sources that are declared later.

### Merging and decisions
- Any number of records may share a matched value. The run doesn't warn or stop, however long it
  takes.
- Among n entries that all match and are all vetoed, n - 1 pairs are listed. Settling those can
  bring up others. A pair is listed under the strongest match only.
- `together` acts as the strongest match. If it contradicts a veto or an `apart`, it's a conflict.
- A decision is refused if the comment after a bare id could be the rest of a record's id, as in
  `north:PC #2`. Quotes say which record is meant.
- A choice is checked even where the records agree, or all have a gap. So one that the next export
  leaves without its record or its value stops the run.
- A mistake in a choice's value or record is reported where that's written. Any other is reported
  where the choice names its field. If choices disagree, that's reported before a value of theirs
  that no record has.
- Quotes can't hold a line break, so an `exact` value that has one inside it can't be chosen.

### The report
- Entries are numbered by their first record, with sources in the order that they're declared.
- Where several records have one value, the first of those that survive supplies it. If it lost, to
  a preference or a choice, the last to lose is named. Reordering rows can change those, and which
  of several true pieces of evidence is shown.
- In CSV output, a value that a spreadsheet would run as a formula gets a `'` in front. So does such
  a part of a value, after a comma, semicolon, tab or line break. JSON has the exact text.
- A CSV cell with several values or records separates them with `; `, and the "from" cell lists the
  values' records in the same order. An item of such a list is quoted, as a CSV cell would be, if it
  has a semicolon or starts with a quote.
