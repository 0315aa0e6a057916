fn are_same(kind: Kind, left: Str, right: Str) -> Bool {
  read_value(kind, left)?.key == read_value(kind, right)?.key
}

fn rank(kind: Kind, text: Str) -> Int { read_value(kind, text)?.rank else panic("it has a value") }

test "text ignores case and spacing, and exact text doesn't" {
  expect are_same(:text, " Zoë  Adams", "ZOË ADAMS\u{a0}")
  expect not are_same(:text, "Ann Lee", "Annlee")
  expect are_same(:exact, " Ann ", "Ann")
  expect not are_same(:exact, "Ann", "ann")
}

test "a code ignores case and punctuation" {
  expect are_same(:code, "3C:22:FB:01", "3c22-fb01")
  expect not are_same(:code, "0123", "123")
}

test "a host ignores its domain, but an address is kept whole" {
  expect are_same(:host, "DB1.north.example", "db1")
  expect not are_same(:host, "db-1", "db1")
  expect not are_same(:host, "10.0.0.1", "10.0.0.2")
  expect not are_same(:host, "::ffff:10.0.0.1", "::ffff:10.0.0.2")
}

test "a host that's named by a number isn't an address" {
  expect are_same(:host, "40172.north.example", "40172")
  expect not are_same(:host, "10.0.0.1/24", "10.0.0.2/24")
  expect not are_same(:host, ".north", ".south")
}

test "a host is compared before its first dot, unless it starts with two numbers" {
  (name, next) = (each("77", "db2"), each("", "1", "north", "1a"))
  host = "{name}.{next}{each("", ".", ".2", ".example")}"
  expect are_same(:host, host, name) == not (name == "77" and next == "1")
}

test "numbers and dates compare by what they mean" {
  expect are_same(:number, "016", "16")
  expect rank(:number, "9") < rank(:number, "16")
  expect are_same(:date, "2026-03-01", "2026-03-01T01:00:00+01:00")
  expect rank(:date, "2026-03-01") < rank(:date, "2026-03-01T00:00:01Z")
  expect rank(:date, "0001-01-01") < rank(:date, "9999-12-31")
}

test "a value keeps its spelling" { expect read_value(:code, " Ab-1 ")?.text == "Ab-1" }

test "a blank is a gap, and so is a code with only punctuation" {
  expect read_value(each(Kind.all), each("", " \t")) is none
  expect read_value(:code, "--") is none
}

test "a malformed number or date is refused" {
  expect read_value(:number, each("16 GB", "1.5", "99999999999999999999")) fails InvalidValue { .. }
  expect read_value(:date, each("2026-02-30", "1/3/26")) fails InvalidValue { .. }
}

test "a tab or a line break is a space, and not an invisible character" {
  space = each("\t", "\n", "\r", "\u{b}", "\u{c}", "\u{85}")
  expect are_same(:text, "Ann{space}Lee", "Ann Lee")
  expect not are_same(each(Kind.text, :exact), "Ann{space}Lee", "AnnLee")
}

test "a character is left out of a value just if it makes a cell blank, and isn't a space" {
  for code in 0..=0x10ffff {
    char = Char.of(u32(code)) else continue
    expect are_same(:exact, "a{char}b", "ab") == (is_blank("{char}") and not char.is_space())
  }
}
