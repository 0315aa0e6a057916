# Notes

## Open questions about the spec
- **Who gets a record that could go either way?** If B matches both A and C, and a veto separates A
  from C, the spec only says that A and C stay apart. Giving B to whichever row came first would be
  a guess, so that rule merges none of the three, and they're listed for a person. Another rule can
  still settle it.
- **What does a field hold when the trust rules can't choose?** Nothing. It's marked as disputed,
  and its candidates are listed for a person.
- **Does a merged entry match on its chosen values, or on all that its records have?** On all of
  them, so a value that loses to a more trusted one still counts as evidence.
- **May a person overrule a veto?** No, since the spec says "never". They have to change the veto or
  correct the record.

## Rules that must always hold
1. No record is lost or counted twice: each is in exactly one entry.
2. Two records that a veto covers are never in one entry, whatever chain of matches links them.
3. Every value in the inventory names a record of that entry which really has it.
4. Merging goes on until nothing more joins. Entries that still match are listed for a person,
   unless a person has already set them apart.
5. Nothing is merged without evidence: an entry's history accounts for all of its records.
6. Nothing is guessed. Reordering rows or files never changes which records end up together, and a
   disagreement that the trust rules don't settle goes to a person.
