import ./helpers { report_for }

test "an entry names the source of each value, and the evidence for each merge" {
  [entry] = report_for("x,old,", "X,new,").entries else panic("the serials match")
  expect entry.records == ["a:2", "b:2"]
  expect entry.fields.map(field => field.name) == ["serial", "host"]
  expect entry.fields[1] == Field {
    name: "host",
    kept: [Supplied { value: "new", source: "b", record: "b:2" }],
    disputed: [],
    overruled: [Overruled { value: "old", source: "a", record: "a:2", by: "from b" }],
  }

  expect json.encode(entry.history)
    == `[{"round":1,"match":{"rule":"serial","left":{"record":"a:2","size":1},`
      + `"right":{"record":"b:2","size":1},"evidence":[{"test":"same serial",`
      + `"left":{"record":"a:2","values":["x"]},"right":{"record":"b:2","values":["X"]}}]}}]`
}

test "each kind of conflict names its entries" {
  conflicts = report_for("1,db,DOS\n2,web,\n,web,", "1,db,BSD\n3,web,").conflicts
  [:ambiguous(ambiguous), :blocked(blocked), :disputed(dispute)] =
    conflicts else panic("there's one of each")
  expect ambiguous.entries == [2, 3, 4] and ambiguous.matches.size == 2
  expect blocked.entries == [2, 4] and blocked.veto == ambiguous.veto
  expect blocked.veto.evidence == [
    Fact {
      test: "different serial",
      left: Witness { record: "a:3", values: ["2"] },
      right: Witness { record: "b:3", values: ["3"] },
    },
  ]
  expect (dispute.entry, dispute.values.map(each => each.value)) == (1, ["DOS", "BSD"])
  expect json.encode(conflicts[2]).starts_with(`{"kind":"disputed","entry":1,"field":"os",`)
}
