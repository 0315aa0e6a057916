import ./helpers
import ./matching { is_match }
import ./parser
import ./partition { Partition }
import ./rules { first_declared_field }
import ./values { Kind }

const declarations = "field a: split \";\"\nfield b\nsource s\n"

// Returns whether a veto covers two records with these values of the field a.
fn covers(tests: Str, left: Str, right: Str) -> Bool {
  (parsed, all, _) =
    helpers.load("{declarations}veto \"v\": {tests}", ["id,a\n1,{left}\n2,{right}"])
  veto = find_veto(parsed.vetoes, all[0], all[1])
  expect veto == find_veto(parsed.vetoes, all[1], all[0])
  veto is not none
}

test "values are the same if they overlap, and different if they don't" {
  expect covers("same a", "x;y", "Y;z") and not covers("different a", "x;y", "Y;z")
  expect covers("different a", "x;y", "z") and not covers("same a", "x;y", "z")
}

test "a gap is neither the same nor different" {
  expect not covers(each("same a", "different a"), "", each("", "x"))
}

test "both and either look for a value" {
  expect covers(`both a is "x"`, "x", "y;X") and not covers(`both a is "x"`, "x", "y")
  expect covers(`either a is "x"`, "x", "") and not covers(`either a is "x"`, "y", "")
  expect covers(`same source and either a is "x" and either a is "y"`, "y", "x")
}

test "a rule that's accepted finds its value in a cell that's written the same" (picks: List<u8>) {
  pieces = ["1", "2026-03-01", "x.y", "N/A", ";", "/", " ", "-"]
  written = picks.first_items(5).map(pick => pieces[Int(pick) % pieces.size]).join("")
  file = "id,a\n1,{written}\n2,{written}"
  for kind in Kind.all {
    for split in ["", `, split ";"`, `, split "/"`, `, split " "`] {
      declared = "field a: {kind.name}, ignore \"n/a\"{split}\nsource s\n"
      all = helpers.load(declared, [file]).1 catch _ { [] }
      has_one_value = all.size > 0 and all[0].cells[first_declared_field].size == 1
      parsed = parser.parse("{declared}veto \"v\": both a is \"{written}\"") catch _ {
        expect not has_one_value
        continue
      }

      expect has_one_value and find_veto(parsed.vetoes, all[0], all[1]) == 0
    }
  }
}

test "a match pools an entry's records, but a veto needs one pair to pass every test" {
  (parsed, all, _) = helpers.load(
    "{declarations}match \"m\": same a and same b\nveto \"v\": same a and same b",
    ["a,b\nx,\n,y\nx,y\nx,y"],
  )

  rule = parsed.matches[0]
  var state = Partition.new(all, parsed.vetoes, parsed.matches)
  expect not is_match(state, rule, 0, 2)
  expect state.join([0, 1]) is none and is_match(state, rule, 0, 2)
  expect evidence(rule, all, [0, 1], [2])
    == [Pair { left: 0, right: 2 }, Pair { left: 1, right: 2 }]
  expect find_clash(parsed.vetoes, all, [0, 1], [2]) is none
  expect find_clash(parsed.vetoes, all, [0, 3], [1, 2])
    == Clash { veto: 0, pair: Pair { left: 3, right: 2 } }
}
