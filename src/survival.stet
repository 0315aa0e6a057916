// Decides which of the values from an entry's records survive in each field.
import ./records { Record }
import ./rules { Field, Preference, Rules }
import ./values { Value }

// A value, and the record that supplied it.
pub data Candidate { record: Size, value: Value }

// What a value lost by: one of its field's preferences, or a person's choice.
pub type Reason = preference(Preference) | choice

pub data Overruled { candidate: Candidate, reason: Reason }

// What became of one field of one entry, by its preferences or by a choice. At most one of `kept`
// and `disputed` has anything in it. A value that several records agree on appears once.
pub data Verdict {
  field: Size,
  kept: List<Candidate>,
  disputed: List<Candidate>,
  overruled: List<Overruled>,
}

// The candidate's record belongs to the entry, and has that very value in that field.
pub spec fn is_supplied(candidate: Candidate, all: [Record], entry: [Size], field: Int) -> Bool {
  entry.has(candidate.record)
    and all.get(candidate.record) is some(record)
    and record.cells.get(field) is some(cell)
    and cell.has(candidate.value)
}

// Some record of the entry has a value in the field.
spec fn is_known(all: [Record], entry: [Size], field: Int) -> Bool {
  any member in entry {
    all.get(member) is some(record) and record.cells.get(field) is some(cell) and cell.size > 0
  }
}

// Every value names a record that supplied it, and a field that any record has is never blank.
pub spec fn is_faithful(verdict: Verdict, all: [Record], entry: [Size]) -> Bool {
  (every candidate in verdict.kept { is_supplied(candidate, all, entry, verdict.field) })
    and (every candidate in verdict.disputed { is_supplied(candidate, all, entry, verdict.field) })
    and (verdict.kept.size > 0 or verdict.disputed.size > 0) == is_known(all, entry, verdict.field)
}

spec fn values_of(all: [Record], record: Int, field: Int) -> [Value] {
  found = all.get(record) else return []
  found.cells.get(field) else []
}

// Every value that the entry's records have in the field.
spec fn offered(all: [Record], entry: [Size], field: Int) -> [Candidate] {
  entry.flat_map(record => values_of(all, record, field).map(value => Candidate { record, value }))
}

spec fn votes_for(tied: [Candidate], key: Text) -> Int { tied.count(each => each.value.key == key) }

// What each preference prefers, as README.md defines it.
spec fn beats(
  preference: Preference,
  all: [Record],
  tied: [Candidate],
  winner: Candidate,
  loser: Candidate,
) -> Bool {
  match preference {
    :from(source) =>
      all.get(winner.record)?.source == source and all.get(loser.record)?.source != source
    :highest(field) | :lowest(field) => {
      ours = values_of(all, winner.record, field).first() else return false
      theirs = values_of(all, loser.record, field).first() else return true
      if preference is :highest(_) { ours.rank > theirs.rank } else { ours.rank < theirs.rank }
    }
    :longest => winner.value.length() > loser.value.length()
    :commonest => votes_for(tied, winner.value.key) > votes_for(tied, loser.value.key)
  }
}

spec fn is_unbeaten(
  preference: Preference,
  all: [Record],
  tied: [Candidate],
  candidate: Candidate,
) -> Bool {
  every rival in tied { not beats(preference, all, tied, rival, candidate) }
}

// The candidates that are left once each preference has broken the ties of those before it.
spec fn preferred(
  preferences: [Preference],
  all: [Record],
  candidates: [Candidate],
) -> [Candidate] {
  last = preferences.last() else return candidates
  tied = preferred(preferences[..preferences.size - 1], all, candidates)
  tied.filter(each => is_unbeaten(last, all, tied, each))
}

// `shown` has exactly one of the candidates for each of their values.
spec fn is_one_of_each(shown: [Candidate], candidates: [Candidate]) -> Bool {
  (every each in shown { candidates.has(each) })
    and (every candidate in candidates {
      any each in shown { each.value.key == candidate.value.key }
    })
    and every later in 0..shown.size {
      every earlier in 0..later { shown[earlier].value.key != shown[later].value.key }
    }
}

// The preferred values are kept, unless there are several and the field has room for just one.
// Then they're all disputed, and none is kept.
pub spec fn follows_preferences(
  verdict: Verdict,
  declared: Field,
  all: [Record],
  entry: [Size],
) -> Bool {
  opaque

  winners = preferred(declared.preferences, all, offered(all, entry, verdict.field))
  if verdict.disputed.size == 0 {
    is_one_of_each(verdict.kept, winners) and (verdict.kept.size <= 1 or declared.keeps_all)
  } else {
    is_one_of_each(verdict.disputed, winners)
      and verdict.disputed.size > 1
      and verdict.kept.size == 0
      and not declared.keeps_all
  }
}

// The first of the entry's records that has this value in the field, with its spelling of it.
pub spec fn first_with(value: Value, all: [Record], entry: [Size], field: Int) -> Candidate? {
  offered(all, entry, field).first_where(each => each.value.key == value.key)
}

// Just the value that a person chose is kept, and there's no dispute.
pub spec fn follows_choice(verdict: Verdict, chosen: Value, all: [Record], entry: [Size]) -> Bool {
  verdict.disputed.size == 0
    and verdict.kept is [only]
    and only.value.key == chosen.key
    and first_with(chosen, all, entry, verdict.field) == only
}

fn gather(all: [Record], entry: [Size], field: Size) -> List<Candidate> {
  claim every candidate in result { is_supplied(candidate, all, entry, field) }
  claim (result.size > 0) == is_known(all, entry, field)
  claim result == offered(all, entry, field)

  var candidates = List<Candidate>()
  for record in entry {
    for value in all[record].cells[field] { candidates.push(Candidate { record, value }) }
  }

  candidates
}

// A record that lacks the field ranks below every record that has it.
fn rank(record: Record, field: Size, sign: Int) -> i128 {
  value = record.cells[field].first() else return i128.min_value()
  i128(value.rank) * sign
}

// Scores each candidate. Higher is better.
fn score(preference: Preference, all: [Record], candidates: [Candidate]) -> List<i128> {
  claim result.size == candidates.size
  claim every ours, winner in candidates {
    every theirs, loser in candidates {
      (result[ours] > result[theirs]) == beats(preference, all, candidates, winner, loser)
    }
  }

  match preference {
    :from(source) =>
      candidates.map(each => i128(if all[each.record].source == source { 1 } else { 0 }))
    :highest(field) => candidates.map(each => rank(all[each.record], field, 1))
    :lowest(field) => candidates.map(each => rank(all[each.record], field, -1))
    :longest => candidates.map(each => i128(each.value.length()))
    :commonest => {
      var votes = Map<Text, Int>()
      for at, each in candidates {
        invariant every key: Text { (votes.get(key) else 0) == votes_for(candidates[..at], key) }

        votes.increment(each.value.key)
      }

      candidates.map(each => i128(votes[each.value.key]))
    }
  }
}

// Returns the candidates that do best by a preference, and adds the rest to `losers`.
fn narrow(
  preference: Preference,
  all: [Record],
  candidates: [Candidate],
  edit losers: List<Overruled>,
) -> List<Candidate> {
  claim result == candidates.filter(each => is_unbeaten(preference, all, candidates, each))
  claim every winner in result { candidates.has(winner) }
  claim (result.size > 0) == (candidates.size > 0)

  scores = score(preference, all, candidates)
  best = scores.max() else return []
  prove every at, each in candidates {
    (scores[at] == best) == is_unbeaten(preference, all, candidates, each)
  }

  var winners = List<Candidate>()
  for at, candidate in candidates {
    if scores[at] == best {
      winners.push(candidate)
    } else {
      losers.push(Overruled { candidate, reason: :preference(preference) })
    }
  }

  winners
}

// Keeps the first candidate for each value.
fn distinct(candidates: [Candidate]) -> List<Candidate> {
  claim is_one_of_each(result, candidates)
  claim (result.size > 0) == (candidates.size > 0)

  var firsts = List<Candidate>(), keys = Set<Text>()
  for candidate in candidates {
    invariant every key: Text {
      keys.has(key) == any first in firsts { first.value.key == key }
    }

    if keys.add(candidate.value.key) { firsts.push(candidate) }
  }

  firsts
}

// Lists each value that didn't survive once, with the last reason that it lost by.
fn overruled_values(losers: [Overruled], survivors: [Candidate]) -> List<Overruled> {
  var overruled = List<Overruled>(), keys = Set.of(survivors.map(each => each.value.key))
  for loser in reverse losers {
    if keys.add(loser.candidate.value.key) { overruled.push(loser) }
  }

  overruled.sorted_by(loser => loser.candidate.record)
}

pub fn Reason.text(self, rules: Rules) -> Text {
  match self {
    :preference(preference) => rules.preference_text(preference)
    :choice => "choose"
  }
}

pub fn apply_preferences(declared: Field, field: Size, all: [Record], entry: [Size]) -> Verdict {
  claim result.field == field and is_faithful(result, all, entry)
  claim follows_preferences(result, declared, all, entry)

  var candidates = gather(all, entry, field), losers = List<Overruled>()
  for at, preference in declared.preferences {
    // These are the candidates that the earlier preferences left tied.
    invariant candidates == preferred(declared.preferences[..at], all, offered(all, entry, field))

    candidates = narrow(preference, all, candidates, edit losers)
  }

  survivors = distinct(candidates)
  overruled = overruled_values(losers, survivors)
  if survivors.size > 1 and not declared.keeps_all {
    Verdict { field, kept: [], disputed: survivors, overruled }
  } else {
    Verdict { field, kept: survivors, disputed: [], overruled }
  }
}

// Keeps the value that a person chose, as the first record has it. Returns none if no record does.
pub fn apply_choice(chosen: Value, field: Size, all: [Record], entry: [Size]) -> Verdict? {
  claim (result is none) == (first_with(chosen, all, entry, field) is none)
  claim if result is some(verdict) {
    verdict.field == field
      and is_faithful(verdict, all, entry)
      and follows_choice(verdict, chosen, all, entry)
  }

  candidates = gather(all, entry, field)
  kept: List<Candidate> = [try candidates.first_where(each => each.value.key == chosen.key)]
  losers = candidates.map(candidate => Overruled { candidate, reason: :choice })
  Verdict { field, kept, disputed: [], overruled: overruled_values(losers, kept) }
}
