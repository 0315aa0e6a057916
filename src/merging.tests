import ./helpers

const strong_first = """
  field serial
  field mac: split ";"
  field host
  field owner
  source s
  match "serial": same serial
  match "mac": same mac
  match "host and owner": same host and same owner
  veto "two serials": different serial
  """

fn outcome(rows: [Str]) -> Outcome {
  (parsed, all, _) = helpers.load(strong_first, ["serial,mac,host,owner\n{rows.join("\n")}"])
  merge(parsed, all)
}

test "a merge reveals a match that neither record had alone" {
  expect outcome(["1,,web,", ",,web,ann"]).entries == [[0], [1]]

  merged = outcome(["1,,web,", ",,web,ann", "1,,,ann"])
  expect merged.entries == [[0, 1, 2]]
  expect merged.history.map(step => (step.round, step.found.rule)) == [(1, 0), (2, 2)]
  expect merged.history[1].found == Match {
    rule: 2,
    left: Side { record: 0, size: 2 },
    right: Side { record: 1, size: 1 },
    evidence: [Pair { left: 0, right: 1 }, Pair { left: 2, right: 1 }],
  }
}

test "a stronger match goes first, and a veto then stops the chain" {
  expect outcome(["1,,web,ann", ",m,web,ann", "2,m,,"]).entries == [[0], [1, 2]]
}

test "a record that could go either way stays by itself" {
  expect outcome(["1,a,,", ",a;b,,", "2,b,,"]).entries == [[0], [1], [2]]
  expect outcome(["1,a,,", ",a;b,,", ",b;c,,", "2,c,,"]).entries == [[0], [1], [2], [3]]
}

test "a weaker match can settle which way it goes" {
  expect outcome(["1,a,web,ann", ",a;b,web,ann", "2,b,,"]).entries == [[0, 1], [2]]
}

test "a group is tried again once the entry that held it up is ruled out" {
  (parsed, all, _) = helpers.load(
    strong_first + "\nfield site\nveto \"two sites\": different site",
    ["serial,mac,host,owner,site\n1,a,,,\n,a;b,,,hq\n2,b,web,ann,\n,,web,ann,lab"],
  )

  expect merge(parsed, all).entries == [[0, 1], [2, 3]]
}

test "nothing to merge" {
  expect outcome([]) == Outcome { entries: [], history: [], blocked: [], ambiguities: [] }
}

test "a match that a veto blocks is listed once, with the records that the veto covers" {
  merged = outcome(["1,,web,ann", "1,m,,", "2,m,web,ann"])
  expect merged.entries == [[0, 1], [2]] and merged.ambiguities.is_empty()
  expect merged.blocked.map(
    blocked => (blocked.found.rule, blocked.found.evidence, blocked.clash.pair)
  ) == [(1, [Pair { left: 1, right: 2 }], Pair { left: 0, right: 2 })]
}

test "an ambiguous group is listed once, with the veto that stops it" {
  merged = outcome(["1,a,web,ann", ",a;b,web,ann", "2,b,web,ann"])
  expect merged.ambiguities.size == 1
  ambiguity = merged.ambiguities[0]
  expect ambiguity.matches.map(found => (found.rule, found.left.record, found.right.record))
    == [(1, 0, 1), (1, 1, 2)]
  expect ambiguity.clash.pair == Pair { left: 0, right: 2 }
}

test "the list of conflicts grows with the records, and not with the pairs" {
  rows = List<Text>.filled_by(50, serial => "{serial},m,,")
  expect outcome(rows.map(row => row[..])).blocked.size == 49
}
