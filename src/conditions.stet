// Defines when a match or a veto applies, in the terms that the claims use, and tries tests on
// records a pair at a time. That finds vetoes and evidence. Matches are decided in matching.stet.
import ./records { Record }
import ./rules { Rule, Test }
import ./values { Value }

pub spec fn cell_of(record: Record, field: Int) -> [Value] { record.cells.get(field) else [] }

pub spec fn holds(record: Record, field: Int, wanted: Value) -> Bool {
  any value in cell_of(record, field) { value.key == wanted.key }
}

pub spec fn is_true_of(test: Test, left: Record, right: Record) -> Bool {
  match test.check {
    :same => any value in cell_of(left, test.field) { holds(right, test.field, value) }
    :different => cell_of(left, test.field).size > 0
      and cell_of(right, test.field).size > 0
      and every value in cell_of(left, test.field) { not holds(right, test.field, value) }
    :both(value) => holds(left, test.field, value) and holds(right, test.field, value)
    :either(value) => holds(left, test.field, value) or holds(right, test.field, value)
  }
}

// What it means for a veto to cover two records, as README.md defines it.
pub spec fn is_vetoed(vetoes: [Rule], left: Record, right: Record) -> Bool {
  any veto in vetoes {
    every test in veto.tests { is_true_of(test, left, right) }
  }
}

// A veto covers a record of one entry and a record of the other.
pub spec fn are_vetoed(vetoes: [Rule], all: [Record], left: [Size], right: [Size]) -> Bool {
  opaque

  any ours in left {
    any theirs in right {
      ours < all.size and theirs < all.size and is_vetoed(vetoes, all[ours], all[theirs])
    }
  }
}

pub proof fn vetoes_are_mutual(vetoes: [Rule], all: [Record], left: [Size], right: [Size]) {
  about are_vetoed(vetoes, all, left, right)
  claim are_vetoed(vetoes, all, left, right) == are_vetoed(vetoes, all, right, left)
}

pub spec fn is_true_of_any(test: Test, all: [Record], left: [Size], right: [Size]) -> Bool {
  any ours in left {
    any theirs in right {
      ours < all.size and theirs < all.size and is_true_of(test, all[ours], all[theirs])
    }
  }
}

// What it means for two entries to match, as README.md defines it.
pub spec fn do_match(rule: Rule, all: [Record], left: [Size], right: [Size]) -> Bool {
  opaque

  every test in rule.tests { is_true_of_any(test, all, left, right) }
}

pub proof fn matching_is_mutual(rule: Rule, all: [Record], left: [Size], right: [Size]) {
  about do_match(rule, all, left, right)
  claim do_match(rule, all, left, right) == do_match(rule, all, right, left)
}

fn has_value(cell: [Value], wanted: Value) -> Bool { cell.any(value => value.key == wanted.key) }

fn passes(test: Test, left: Record, right: Record) -> Bool {
  claim result == is_true_of(test, left, right)

  ours = left.cells[test.field]
  theirs = right.cells[test.field]
  match test.check {
    :same => ours.any(value => has_value(theirs, value))
    :different =>
      not (ours.is_empty() or theirs.is_empty() or ours.any(value => has_value(theirs, value)))
    :both(value) => has_value(ours, value) and has_value(theirs, value)
    :either(value) => has_value(ours, value) or has_value(theirs, value)
  }
}

// Returns the first veto that covers two records.
pub fn find_veto(vetoes: [Rule], left: Record, right: Record) -> Size? {
  claim (result is none) == not is_vetoed(vetoes, left, right)

  vetoes.find_where(veto => veto.tests.all(test => passes(test, left, right)))
}

// Two records, by their positions.
pub data Pair { left: Size, right: Size }

// A veto, and two records that it covers.
pub data Clash { veto: Size, pair: Pair }

// Returns a veto that covers a record of `left` and a record of `right`.
pub fn find_clash(vetoes: [Rule], all: [Record], left: [Size], right: [Size]) -> Clash? {
  require left.all(record => record < all.size), right.all(record => record < all.size)
  claim (result is none) == every ours in left {
    every theirs in right { not is_vetoed(vetoes, all[ours], all[theirs]) }
  }

  for ours in left {
    for theirs in right {
      if find_veto(vetoes, all[ours], all[theirs]) is some(veto) {
        return Clash { veto, pair: Pair { left: ours, right: theirs } }
      }
    }
  }

  none
}

fn find_pair(test: Test, all: [Record], left: [Size], right: [Size]) -> Pair? {
  claim (result is not none) == is_true_of_any(test, all, left, right)

  for ours in left {
    for theirs in right {
      if passes(test, all[ours], all[theirs]) { return Pair { left: ours, right: theirs } }
    }
  }

  none
}

// Returns whether any of these records has the value.
pub fn any_has(all: [Record], entry: [Size], field: Size, wanted: Value) -> Bool {
  entry.any(record => has_value(all[record].cells[field], wanted))
}

// Returns the records that passed each test, for two entries that match.
pub fn evidence(rule: Rule, all: [Record], left: [Size], right: [Size]) -> List<Pair> {
  rule.tests.map(test => find_pair(test, all, left, right) else panic("the entries match"))
}
