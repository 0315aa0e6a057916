import ./helpers
import ./merging { Outcome }

const declarations = """
  field serial
  field host
  source s
  match "host": same host
  veto "two serials": different serial

  """

// The record b could go with a or with c, and "d 1" matches nothing.
const machines = "id,serial,host\na,1,web\nb,,web\nc,2,web\nd 1,,db"

fn outcome(decided: Str, text: Str = machines) -> Outcome {
  (parsed, all, _) = helpers.load(declarations + decided, [text])
  merging.merge(parsed, all)
}

test "either kind of decision settles an ambiguity" {
  expect outcome("").ambiguities.size == 1
  settled = outcome(each("together s:b, s:c", "apart s:a, s:b"))
  expect settled.entries == [[0], [1, 2], [3]] and settled.ambiguities.is_empty()
}

test "a blocked match is listed until its entries are set apart" {
  expect outcome("together s:b, s:c").blocked.size == 1
  expect outcome("together s:b, s:c\napart s:a, s:b").blocked.is_empty()
}

test "together joins records that don't match" {
  expect outcome(`together s:a, s:"d 1"`).entries == [[0, 3], [1], [2]]
}

test "apart holds through a chain" {
  expect outcome("apart s:a, s:c", "id,host,serial\na,x,\nb,x,\nc,x,").entries == [[0], [1], [2]]
}

test "together never overrules a veto or an apart, and the contradiction is listed" {
  refused = outcome(each("together s:a, s:c", "together s:a, s:\"d 1\"\napart s:a, s:\"d 1\""))
  expect refused.entries.size == 4 and refused.blocked[0].found.rule == 0
}

test "a decision has to name a record by its id" {
  expect outcome("apart s:a, s:z") fails RuleError { message: "there's no record s:z", .. }
  expect outcome("apart s:2, s:3", "host,serial\nx,\nx,") fails RuleError {
    message: "s needs an id column to be named here",
    ..,
  }
}

test "a comment can't turn one record's id into another's" {
  text = "id,host,serial\n7,a,\nPC,b,\nPC #2,c,"
  expect outcome("together s:7, s:PC #2", text) fails RuleError {
    message: "put this id in quotes, since the # after it could be part of s:PC #2",
    ..,
  }

  expect outcome(`together s:7, s:"PC #2"`, text).entries == [[0, 2], [1]]
  expect outcome(each(`together s:7, s:"PC" #2`, "together s:PC, s:7 #2"), text).entries
    == [[0, 1], [2]]
}

test "a name that's copied from the report never decides on another record" (picks: List<u8>) {
  pieces = ["a", "1", "#", " #", "-", " ", ",", ":"]
  var ids: List<Text> = ["p"], id = "p"
  for pick in picks.first_items(6) {
    id.add(pieces[Int(pick) % pieces.size])
    ids.push_unique(id.trim())
  }

  // Each id is the start of those after it.
  text = "id,host,serial\nfirst,,\n" + ids.map(each => "\"{each}\",,").join("\n")
  for at, each in ids {
    expected = outcome("together s:first, s:\"{each}\"", text).entries
    expect expected[0] == [0, at + 1]
    copied = outcome("together s:first, s:{each}", text) catch RuleError(_) { continue }
    expect copied.entries == expected
  }
}
