fn texts(rules: Str) -> Text {
  split_statements(rules)
    .map(statement => statement.rest.map(token => token.text).join("|"))
    .join("\n")
}

fn problem(rules: Str) -> Text {
  _ = split_statements(rules) catch e { return "{e.at.line}:{e.at.column}: {e.message}" }
  "no problem"
}

test "an indented line continues a statement, across comments and blank lines" {
  expect texts("\u{feff}a: b, # note\r\n\n# more\n\tc-1.x\nd \"e # f\"") == "a|:|b|,|c-1.x\nd|e # f"
  expect texts("") == ""
}

test "any text can be written as a string" (text: Text) {
  line = text.replace("\n", " ").replace("\r", " ")
  escaped = line.replace(`\`, `\\`).replace(`"`, `\"`).replace("\t", `\t`)
  expect texts("\"{escaped}\"") == line
}

test "a mistake is reported with its line and column" {
  expect problem("a\nb \"é\" \"c") == "2:7: this quote isn't closed"
  expect problem("a = b") == "1:3: this character has to be in quotes"
  expect problem(`a "\n"`) == `1:3: a backslash has to be followed by ", \ or t`
  expect problem(" a") == "1:2: the first statement can't be indented"
}

test "a string is never a keyword" {
  var statement = copy split_statements(`"and" and`)[0]
  expect not statement.eat("and")
  expect statement.string("a name").text == "and"
  expect statement.finish() fails RuleError { .. }
  expect statement.eat("and")
  expect statement.word("a field") fails RuleError {
    at: Position { line: 1, column: 10 },
    message: "expected a field",
  }
}
