# Notes

## Open questions about the spec
- **Should a label be stripped if it has the list's separator inside it?** With `split " "` and
  `prefix "Wireless LAN: "`, the list is split first, so that prefix never fits. Records then match
  on the item `Wireless`, with or without a value, which rule 12 could be read to forbid. For now,
  add `ignore "Wireless LAN:"`, which does span items.

## Questions that the owner has settled
- **Who gets a record that could go either way?** If B matches both A and C, and a veto separates A
  from C, the spec only says that A and C stay apart. Giving B to whichever row came first would be
  a guess, so that rule merges none of the three, and they're listed for a person. Another rule can
  still settle it.
- **What does a field hold when the trust rules can't choose?** Nothing. It's marked as disputed,
  and its candidates are listed for a person.
- **Does a merged entry match on its chosen values, or on all that its records have?** On all of
  them, so a value that loses to a more trusted one still counts as evidence.
- **Does a veto look at records or at merged entries?** At records, as the spec says: one pair has
  to pass all of its tests. So `different serial and same vendor` doesn't cover a record that has no
  vendor, even once it has merged with one that does.
- **Whose votes does `commonest` count?** Those of the records that the earlier preferences left
  tied. So in `from north, commonest`, south's records can't break a tie between two of north's.
- **May a person overrule a veto?** No, since the spec says "never". They have to change the veto or
  correct the record.
- **How many records may share one matched value?** Any number. 30,000 can take a minute, and twice
  as many take four times as long. README.md warns of that, and the run doesn't warn or stop.
- **What if a `split` separator is itself invisible,** as the unit separator U+001F is? It still
  splits a cell, since it stands between values and not in one.
- **What if a replacement leaves a placeholder that spans several items of a list?** With
  `split "/"`, `ignore "N/A"` and `prefix "eth:"`, the cell `eth:N/A` has two items, and neither is
  ignored by itself. It's a gap, as it would be with the prefix removed by hand. Otherwise all such
  records would match on `N` and on `A`.
- **May a person choose a value that no record of the entry has?** No. The run stops at that choice,
  since every value names its source (rule 3).

## Rules that must always hold
1. No record is lost or counted twice: each is in exactly one entry.
2. Two records that a veto covers are never in one entry, whatever chain of matches links them.
3. Every value in the inventory names a record of that entry which really has it. Every value shown
   is what its record wrote, or what a `strip` or an `alias` makes of that. Text and JSON then show
   both.
4. Merging goes on until nothing more joins. Entries that still match are listed for a person,
   unless a person has already set them apart.
5. Nothing is merged without evidence: an entry's history accounts for all of its records.
6. Nothing is guessed. Reordering rows or files never changes which records end up together, and a
   disagreement that the trust rules don't settle goes to a person.
7. No run gives an inventory while a veto's field has no column in some file, even one with no rows,
   unless the rules say that it's `absent` there.
8. Adding invisible characters to a value never changes which records end up together, or which
   value wins. A list's own separator isn't part of a value, even if it's invisible.
9. Records merge, vetoes act and values win just as if the replacements of `strip` and `alias` had
   been made in the files by hand. The order of those statements doesn't matter.
10. An inventory follows every `choose`, and they change nothing else in it: no merge, no other
    field and no other entry. If one can't be followed, there's no inventory.
11. Where a separator has a space, matches and vetoes see the same items, whichever kind of space
    the cell has there.
12. A label that's stripped, with no value beside it, never joins two records.

## Other rules
- The invisible characters are Unicode's control and default-ignorable ones, other than its spaces.
  A cell is blank if it has only spaces and invisible characters.
- An invisible character in the middle of a list's separator doesn't hide it, and isn't printed.
- Only a plain space in a separator, a prefix or a suffix fits other kinds of space. A no-break
  space there fits only itself, as a tab does.
- A row whose cells are all blank isn't a record. One with too few or too many cells stops the run,
  even if it's a line of spaces.
- A repeated or blank id, or a malformed number or date, stops the run. Skipping it could turn off a
  veto.
- If two columns could be the one that's wanted, as `id` and `_id` could, the run stops, unless
  `from` gives the exact name of one. Two names that differ only in invisible characters are the
  same name, so `from` can't choose between them.
- A column that the rules assign to one field isn't also used for the field of its own name,
  which can then be `absent`. The id's column does still count for a field of its name.
- `absent` is a mistake in the rules for `id`, `source` or an undeclared field. So is listing a
  field twice in one source, with `from` or with `absent`.
- A file that has no column for any declared field stops the run, even if they're all `absent`.
- A `code` with no letters or digits is a gap. Raised digits and combining signs, such as the vowel
  signs of Hindi, aren't counted as either.
- A value that a cell lists twice counts once.
- A placeholder is a gap anywhere in a list, even if it has the separator in it. So with `split "/"`
  and `ignore "N/A"`, the cell `a1/N/A` holds just a1. A whole cell that spells one is a gap too.
- The value after `is` is read as a cell would be. A gap or a list there stops the run, since the
  test could never pass. So does a bad number or date, even one that a `strip` would mend, and a
  value that a `strip` would make a bad one. Every source counts, even where the field is `absent`.
- An alias's name and spellings are read as cells would be, but never stripped. So `"a;"` is the one
  value a, and `"16 GB"` is a bad number. Names that differ only in space aren't written alike.
- A `strip` needs at least one prefix or suffix, and an `alias` at least one spelling. Without `in`,
  they also apply to sources that are declared later.
- Beside a value, a space in a prefix or a suffix has to be there, so `suffix " GB"` doesn't fit
  `16GB`. What's left is only trimmed once both are removed. Apart from CR LF, one character fits
  one character, so `ß` doesn't fit `ss`, nor `é` an `e` with a combining accent.
- A value that's just a suffix is a gap even if a prefix fits its start, as `S` does in `south`. So
  is a prefix and then a suffix, with any amount of space between them or none, if the rules give
  either a space there. If they don't, the longest prefix still goes first.
- A prefix that starts with a space, or a suffix that ends with one, never fits.
- A list is split before it's stripped, so a prefix or a suffix with the separator in it never fits.
  But with `split " "`, the label of `prefix "wlan0: "` is an item by itself, and so a gap.
- `strip` and `alias` never change an id, even if its column is also a field's. A row whose values
  are all stripped away is still a record.
- If a stripped value is a bad number or date, the message shows it both ways.
- A date with no time is midnight UTC.
- Entries are numbered by their first record, with sources in the order that they're declared.
- Where the surviving records spell one value differently, the first of them supplies it. Reordering
  rows can change that, and which of several true pieces of evidence is shown.
- Among n entries that all match and are all vetoed, n - 1 pairs are listed. Settling those can
  bring up others. A pair is listed under the strongest match only.
- `together` acts as the strongest match. If it contradicts a veto or an `apart`, it's a conflict.
- A decision is refused if the comment after a bare id could be the rest of a record's id, as in
  `north:PC #2`. Quotes say which record is meant.
- A choice is checked even where the records agree, or all have a gap. So one that the next export
  leaves without its record or its value stops the run.
- A mistake in a choice's value or record is reported where that's written. Any other is reported
  where the choice names its field. If choices disagree, that's reported before a value of theirs
  that no record has.
- If several records have a value that lost to a choice, the last of them is named, as it is for a
  preference.
- Quotes can't hold a line break, so an `exact` value that has one inside it can't be chosen.
- In CSV output, a value that a spreadsheet would run as a formula gets a `'` in front. So does
  such a part of a value, after a comma, semicolon, tab or line break. JSON has the exact text.
- A CSV cell with several values or records separates them with `; `, and the "from" cell lists the
  values' records in the same order. An item of such a list is quoted, as a CSV cell would be, if it
  has a semicolon or starts with a quote.
