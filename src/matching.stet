// Decides whether two entries match, from the partition's index and samples. That gives the answer
// that conditions.stet defines, without trying each pair of their records. search.stet says how
// this fits into the search.
import ./conditions { any_has, do_match, holds, is_true_of_any }
import ./index { shared_value_has_bucket }
import ./partition { Partition }
import ./rules { Rule, Test }
import ./values { Value }

// These are two entries, and they match. The claims of the search and of merging rest on this.
pub spec fn is_matching_pair(state: Partition, rule: Rule, one: Size, other: Size) -> Bool {
  one != other
    and state.has_entry(one)
    and state.has_entry(other)
    and do_match(rule, state.all, state.members[one], state.members[other])
}

fn has_value(state: Partition, entry: Size, field: Size, wanted: Value) -> Bool {
  require state.sampled.has(field)
  claim result == any record in state.members[entry] { holds(state.all[record], field, wanted) }

  any_has(state.all, state.samples[entry], field, wanted)
}

fn passes(state: Partition, test: Test, left: Size, right: Size) -> Bool {
  claim if state.has_entry(left) and state.has_entry(right) and (result or left != right) {
    result == is_true_of_any(test, state.all, state.members[left], state.members[right])
  }

  prove if left != right
      and state.index.has_field(test.field)
      and state.index.are_same_in(test.field, left, right) {
    state.index.common_bucket(test.field, left, right) is not none
  } by {
    shared_value_has_bucket(state.index, test.field, left, right)
  }

  match test.check {
    :same => state.index.share_a_value(test.field, left, right)
    :both(value) =>
      has_value(state, left, test.field, value) and has_value(state, right, test.field, value)
    :either(value) =>
      has_value(state, left, test.field, value) or has_value(state, right, test.field, value)
    :different => panic("only a veto can test for a difference")
  }
}

// Returns whether two entries match. Unlike a veto's, each test may be passed by a different pair
// of their records, which is how one merge can reveal another.
pub fn is_match(state: Partition, rule: Rule, left: Size, right: Size) -> Bool {
  claim if state.has_entry(left) and state.has_entry(right) and (result or left != right) {
    result == do_match(rule, state.all, state.members[left], state.members[right])
  }

  rule.tests.all(test => passes(state, test, left, right))
}

// Returns whether an entry lacks a value that the rule wants both to have, and so can match
// nothing.
pub fn is_ruled_out(state: Partition, rule: Rule, entry: Size) -> Bool {
  claim if result {
    every other in state.members { not do_match(rule, state.all, state.members[entry], other) }
  }

  rule.tests.any(
    test => test.check is :both(value) and not has_value(state, entry, test.field, value)
  )
}
