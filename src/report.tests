import ./helpers { report_for }

test "an entry names the source of each value, and the evidence for each merge" {
  [entry] = report_for("x,old,", "X,new,").entries else panic("the serials match")
  expect entry.records == ["a:2", "b:2"]
  expect entry.fields.map(field => field.name) == ["serial", "host"]
  expect entry.fields[1] == Field {
    name: "host",
    kept: [Supplied { value: "new", source: "b", record: "b:2" }],
    disputed: [],
    overruled: [Overruled { value: "old", source: "a", record: "a:2", by: "from b" }],
  }

  expect json.encode(entry.history)
    == `[{"round":1,"match":{"rule":"serial","left":{"record":"a:2","size":1},`
      + `"right":{"record":"b:2","size":1},"evidence":[{"test":"same serial",`
      + `"left":{"record":"a:2","values":["x"]},"right":{"record":"b:2","values":["X"]}}]}}]`
}

test "each kind of conflict names its entries" {
  conflicts = report_for("1,db,DOS\n2,web,\n,web,", "1,db,BSD\n3,web,").conflicts
  [:ambiguous(ambiguous), :blocked(blocked), :disputed(dispute)] =
    conflicts else panic("there's one of each")
  expect ambiguous.entries == [2, 3, 4] and ambiguous.matches.size == 2
  expect blocked.entries == [2, 4] and blocked.veto == ambiguous.veto
  expect blocked.veto.evidence == [
    Fact {
      test: "different serial",
      left: Witness { record: "a:3", values: ["2"] },
      right: Witness { record: "b:3", values: ["3"] },
    },
  ]
  expect (dispute.entry, dispute.values.map(each => each.value)) == (1, ["DOS", "BSD"])
  expect json.encode(conflicts[2]).starts_with(`{"kind":"disputed","entry":1,"field":"os",`)
}

// The generated tests read the JSON back into these same types, so they can't see a renamed member.
test "the JSON keeps its names" {
  text = json.encode(report_for("1,db,DOS\n2,web,\n,web,", "1,db2,BSD\n3,web,"))
  for part in [
    `{"sources":[{"name":"a","records":3,"missing_fields":[],"unused_columns":[]},`,
    `"fields":["serial","host","os"],"entries":[{"number":1,"records":["a:2","b:2"],"fields":[`,
    `{"name":"host","kept":[{"value":"db2","source":"b","record":"b:2"}],"disputed":[],`,
    `"overruled":[{"value":"db","source":"a","record":"a:2","by":"from b"}]}`,
    `"history":[]}],"conflicts":[{"kind":"ambiguous","entries":[2,3,4],"matches":[{"rule":"host",`,
    `"veto":{"rule":"two serials","evidence":[{"test":"different serial",`,
    `{"kind":"blocked","entries":[2,4],`,
    `{"kind":"disputed","entry":1,"field":"os","values":[{"value":"DOS",`,
  ] {
    expect text.contains(part)
  }
}
