// Reads a rules file. README.md describes the language. A name is declared before it's used.
import csv
import ./cells { read_cell }
import ./placeholders { Placeholders }
import ./rules {
  Choice, Decision, Field, Preference, Reference, Rule, Rules, Source, Test, apart_field,
  apart_veto, first_declared_field, source_field, together_field, together_match,
}
import ./spellings { Alias, End, Scope }
import ./tokens { Position, RuleError, Statement, Token }
import ./values { Kind, Value }

fn find_field(rules: Rules, name: Token) -> Size {
  rules.fields.find_where(field => field.name == name.text)
    else fail name.error("no field named {name.text} is declared above")
}

fn find_declared_field(rules: Rules, name: Token) -> Size {
  field = find_field(rules, name)
  if field < first_declared_field {
    fail name.error("{name.text} is built in, and can't be changed")
  }

  field
}

fn find_source(rules: Rules, name: Token) -> Size {
  rules.sources.find_where(source => source.name == name.text)
    else fail name.error("no source named {name.text} is declared above")
}

fn parse_field_option(edit statement: Statement, edit field: Field, edit has_kind: Bool) {
  if statement.eat("split") {
    separator = statement.string("a separator")
    if separator.text.is_empty() { fail separator.error("a separator can't be empty") }
    if field.separator is not none { fail separator.error("this field already has a separator") }
    field.separator = separator.text
    field.keeps_all = true
  } else {
    wanted = "text, exact, code, host, number, date, split or ignore"
    word = statement.word(wanted)
    field.kind = Kind.from_name(word.text) else fail word.error("expected {wanted}")
    if has_kind { fail word.error("this field already has a kind") }
    has_kind = true
  }
}

// field mac: code, split ";", ignore "unknown"
fn parse_field(edit statement: Statement, rules: Rules) -> Field {
  name = statement.word("a name for the field")
  if name.text == "id" or rules.fields.any(field => field.name == name.text) {
    fail name.error("the name {name.text} is already in use")
  }

  var field = Field { name: name.text }, has_kind = false, ignored = List<Text>()
  var has_more = statement.eat(":")
  while has_more {
    if statement.eat("ignore") {
      ignored.push(statement.string("a value").text)
    } else {
      parse_field_option(edit statement, edit field, edit has_kind)
    }

    has_more = statement.eat(",")
  }

  // This has to wait, since the kind and the separator can come after a placeholder.
  field.placeholders = Placeholders(field.kind, field.separator, ignored)
  field
}

fn parse_separator(edit statement: Statement) -> csv.Separator {
  token = statement.string("a separator")
  if token.text.bytes is [byte] and csv.Separator.of(byte) is some(separator) { return separator }
  fail token.error("a separator has to be one ASCII character, and not a quote")
}

// serial from "Serial No", or serial absent
fn parse_column(edit statement: Statement, edit source: Source, rules: Rules) {
  name = statement.word("id or a field")
  column: Text? = if statement.eat("from") {
    statement.string("the name of a column").text
  } else if statement.eat("absent") {
    none
  } else {
    fail statement.expected("from or absent")
  }

  repeated = name.error("{name.text} already has a column")
  if name.text == "id" {
    if column is none { fail name.error("only a declared field can be absent") }
    if source.id_column is not none { fail repeated }
    source.id_column = column
  } else {
    field = find_declared_field(rules, name)
    if source.columns.has(field) { fail repeated }
    if source.absent.has(field) { fail name.error("{name.text} is already listed as absent") }
    if column is some(text) { source.columns[field] = text } else { source.absent.push(field) }
  }
}

// source north in "export.csv" split ";": id from "Tag", serial from "Serial No"
fn parse_source(edit statement: Statement, rules: Rules) -> Source {
  name = statement.word("a name for the source")
  if rules.sources.any(source => source.name == name.text) {
    fail name.error("the name {name.text} is already in use")
  }

  var source = Source { name: name.text, file: "{name.text}.csv" }
  if statement.eat("in") { source.file = statement.string("the name of a file").text }
  if statement.eat("split") { source.separator = parse_separator(edit statement) }
  var has_more = statement.eat(":")
  while has_more {
    parse_column(edit statement, edit source, rules)
    has_more = statement.eat(",")
  }

  source
}

// Reads a quoted text as a cell, which has to hold one value. `user` is what the value is for.
fn read_one_value(declared: Field, token: Token, user: Str) -> Value {
  found = read_cell(declared, token.text) catch e { fail token.error("{e}") }
  match found {
    [value] => value
    [] => fail token.error("this counts as a gap in {declared.name}, so no record has it")
    else => fail token.error("this is a list in {declared.name}, but {user} is for one value")
  }
}

fn parse_scope(edit statement: Statement, rules: Rules) -> Scope {
  if statement.eat("in") {
    :only(find_source(rules, statement.word("a source")))
  } else {
    :everywhere
  }
}

// strip owner in south: prefix "CORP-", suffix "@south.example"
fn parse_strip(edit statement: Statement, edit rules: Rules) {
  field = find_declared_field(rules, statement.word("a field"))
  scope = parse_scope(edit statement, rules)
  statement.skip(":")
  edit declared = rules.fields[field]
  loop {
    word = statement.word("prefix or suffix")
    end = End.from_name(word.text) else fail word.error("expected prefix or suffix")
    token = statement.string("a {end.name}")
    if values.is_blank(token.text) { fail token.error("a {end.name} can't be blank") }
    declared.spellings.add_affix(declared.kind, scope, end, token.text)
    if not statement.eat(",") { break }
  }
}

// alias kind "server" in south: "23", "Rack Mount"
fn parse_alias(edit statement: Statement, edit rules: Rules) {
  field = find_declared_field(rules, statement.word("a field"))
  name = statement.string("a name for the value")
  scope = parse_scope(edit statement, rules)
  statement.skip(":")
  var written: List<Token> = [name]  // The name counts as a spelling too.
  loop {
    written.push(statement.string("a spelling"))
    if not statement.eat(",") { break }
  }

  edit declared = rules.fields[field]
  value = read_one_value(declared, name, "an alias").text
  for token in written {
    key = read_one_value(declared, token, "an alias").key
    alias = Alias { scope, name: name.text, value, line: token.start.line }
    declared.spellings.add_spelling(key, alias) catch earlier {
      fail token.error("line {earlier.line} already makes this a spelling of \"{earlier.name}\"")
    }
  }
}

// Reads `is "laptop"`. It refuses a value that no record could have, which would disable the rule.
fn parse_literal(edit statement: Statement, rules: Rules, field: Size) -> (Value, Position) {
  statement.skip("is")
  token = statement.string("a value")
  if field == source_field {
    _ = find_source(rules, Token { ..token, text: values.visible(token.text) })
  }

  (read_one_value(rules.fields[field], token, "a test"), token.start)
}

fn parse_test(edit statement: Statement, rules: Rules, is_veto: Bool) -> Test {
  wanted = if is_veto { "same, different, both or either" } else { "same, both or either" }
  word = statement.word(wanted)
  if word.text == "different" and not is_veto {
    fail word.error("only a veto can test for a difference")
  }

  if word.text is not "same" | "different" | "both" | "either" {
    fail word.error("expected {wanted}")
  }

  field = find_field(rules, statement.word("a field"))
  match word.text {
    "same" => Test { field, check: :same }
    "different" => Test { field, check: :different }
    else => {
      (value, value_at) = parse_literal(edit statement, rules, field)
      Test {
        field,
        check: if word.text == "both" { :both(value) } else { :either(value) },
        value_at,
      }
    }
  }
}

// match "name and owner": same hostname and same owner
fn parse_rule(edit statement: Statement, rules: Rules, is_veto: Bool) -> Rule {
  claim if succeeds {
    (old statement).tokens().first() is some(first) and result.name == first.text
  }

  name = statement.string("a name for the rule")
  others = if is_veto { rules.vetoes } else { rules.matches }
  if others.any(other => other.name == name.text) { fail name.error("this name is already in use") }
  statement.skip(":")
  var tests = List<Test>()
  loop {
    tests.push(parse_test(edit statement, rules, is_veto))
    if not statement.eat("and") { break }
  }

  if not is_veto and not tests.any(test => test.check is :same) {
    fail name.error("a match needs at least one \"same\" test")
  }

  Rule { name: name.text, tests }
}

fn parse_ranked_field(edit statement: Statement, rules: Rules, kind: Kind) -> Size {
  name = statement.word("a {kind.name} field")
  field = find_field(rules, name)
  if rules.fields[field].kind != kind or rules.fields[field].separator is not none {
    fail name.error("{name.text} isn't a single {kind.name}")
  }

  field
}

fn parse_preference(edit statement: Statement, rules: Rules) -> Preference {
  wanted = "from, latest, earliest, highest, lowest, longest, commonest or all"
  word = statement.word(wanted)
  match word.text {
    "from" => :from(find_source(rules, statement.word("a source")))
    "latest" => :highest(parse_ranked_field(edit statement, rules, :date))
    "earliest" => :lowest(parse_ranked_field(edit statement, rules, :date))
    "highest" => :highest(parse_ranked_field(edit statement, rules, :number))
    "lowest" => :lowest(parse_ranked_field(edit statement, rules, :number))
    "longest" => :longest
    "commonest" => :commonest
    else => fail word.error("expected {wanted}")
  }
}

// keep os, memory: latest last_seen, from north
fn parse_keep(edit statement: Statement, edit rules: Rules, edit kept_fields: Set<Int>) {
  var fields = List<Size>(), preferences = List<Preference>(), keeps_all = false
  loop {
    name = statement.word("a field")
    field = find_declared_field(rules, name)
    if not kept_fields.add(field) { fail name.error("{name.text} already has a keep rule") }
    fields.push(field)
    if not statement.eat(",") { break }
  }

  statement.skip(":")
  loop {
    keeps_all = statement.eat("all")
    if keeps_all { break }
    preferences.push(parse_preference(edit statement, rules))
    if not statement.eat(",") { break }
  }

  for field in fields {
    rules.fields[field].preferences = preferences
    if keeps_all { rules.fields[field].keeps_all = true }
  }
}

// north:N-3, or north:"N 3"
fn parse_reference(edit statement: Statement, rules: Rules) -> Reference {
  name = statement.word("a record, as SOURCE:ID")
  source = find_source(rules, name)
  statement.skip(":")
  id = statement.next([:word, :string], "the record's id")
  may_be_cut_short = id.kind is :word and id.precedes_comment
  Reference { source, name: "{name.text}:{id.text}", at: name.start, may_be_cut_short }
}

// together north:N-3, south:104
fn parse_decision(edit statement: Statement, rules: Rules, field: Size) -> Decision {
  var records: List<Reference> = [parse_reference(edit statement, rules)]
  statement.skip(",")
  loop {
    next = parse_reference(edit statement, rules)
    if records.any(earlier => earlier.name == next.name) {
      fail RuleError { at: next.at, message: "{next.name} is listed twice" }
    }

    records.push(next)
    if not statement.eat(",") { break }
  }

  Decision { field, line: records[0].at.line, records }
}

// choose os "Ubuntu 24.04" for north:N-5
fn parse_choice(edit statement: Statement, rules: Rules) -> Choice {
  name = statement.word("a field")
  field = find_declared_field(rules, name)
  value = read_one_value(rules.fields[field], statement.string("a value"), "a choice")
  statement.skip("for")
  Choice { field, value, record: parse_reference(edit statement, rules), at: name.start }
}

fn check_chosen_fields(rules: Rules) {
  for choice in rules.choices {
    declared = rules.fields[choice.field]
    if declared.keeps_all {
      message = "{declared.name} keeps several values, so one can't be chosen"
      fail RuleError { at: choice.at, message }
    }
  }
}

// Says what a source's strips and aliases make of a value, unless it stays the same value.
fn change_in(declared: Field, source: Size, value: Value) -> Text? {
  found = read_cell(declared, value.text, source) catch e {
    return "\"{e.text}\", which isn't {e.kind.expected}"
  }

  first = found.first() else return "a gap"
  if first.key == value.key { none } else { "\"{first.text}\"" }
}

// Refuses a test for a value that some source's records would lose, since it would miss them.
fn check_literals(rules: Rules, tested: [Rule]) {
  for rule in tested {
    for test in rule.tests {
      :both(value) | :either(value) = test.check else continue
      for number, source in rules.sources {
        change = change_in(rules.fields[test.field], number, value) else continue
        fail RuleError {
          at: test.value_at else panic("the test has a value"),
          message: "in {source.name}, \"{value.text}\" becomes {change}, so this test would miss it",
        }
      }
    }
  }
}

// The name that the statement gives to a rule, if it starts with this keyword.
spec fn name_in(statement: Statement, keyword: Str) -> [Text] {
  if statement.starts_with(keyword) and statement.tokens().get(1) is some(name) {
    [name.text]
  } else {
    []
  }
}

spec fn names_in(statements: [Statement], keyword: Str) -> [Text] {
  statements.flat_map(statement => name_in(statement, keyword))
}

spec fn count_in(statements: [Statement], keyword: Str) -> Int {
  statements.count(statement => statement.starts_with(keyword))
}

spec fn names_of(rules: [Rule]) -> [Text] { rules.map(rule => rule.name) }

spec fn decision_count(rules: Rules, field: Int) -> Int {
  rules.decisions.count(decision => decision.field == field)
}

fn parse_statement(edit statement: Statement, edit rules: Rules, edit kept_fields: Set<Int>) {
  claim if succeeds {
    names_of(rules.matches) == names_of(old rules.matches) + name_in(old statement, "match")
      and names_of(rules.vetoes) == names_of(old rules.vetoes) + name_in(old statement, "veto")
      and decision_count(rules, together_field)
        == decision_count(old rules, together_field) + count_in([old statement], "together")
      and decision_count(rules, apart_field)
        == decision_count(old rules, apart_field) + count_in([old statement], "apart")
      and rules.choices.size == (old rules).choices.size + count_in([old statement], "choose")
  }

  if statement.eat("field") {
    rules.fields.push(parse_field(edit statement, rules))
  } else if statement.eat("source") {
    rules.sources.push(parse_source(edit statement, rules))
  } else if statement.eat("match") {
    rules.matches.push(parse_rule(edit statement, rules, is_veto: false))
  } else if statement.eat("veto") {
    rules.vetoes.push(parse_rule(edit statement, rules, is_veto: true))
  } else if statement.eat("keep") {
    parse_keep(edit statement, edit rules, edit kept_fields)
  } else if statement.eat("together") {
    rules.decisions.push(parse_decision(edit statement, rules, together_field))
  } else if statement.eat("apart") {
    rules.decisions.push(parse_decision(edit statement, rules, apart_field))
  } else if statement.eat("choose") {
    rules.choices.push(parse_choice(edit statement, rules))
  } else if statement.eat("strip") {
    parse_strip(edit statement, edit rules)
  } else if statement.eat("alias") {
    parse_alias(edit statement, edit rules)
  } else {
    fail statement.expected(
      "field, source, match, veto, keep, together, apart, choose, strip or alias"
    )
  }

  statement.finish()
}

// Each written match, veto and decision is there. Matches and vetoes keep their names and their
// order, after the match for `together` and before the veto for `apart`.
spec fn has_every_statement(rules: Rules, written: [Statement]) -> Bool {
  together_count = count_in(written, "together")
  apart_count = count_in(written, "apart")
  if together_count > 0 and rules.matches.first() != together_match { return false }
  if apart_count > 0 and rules.vetoes.last() != apart_veto { return false }
  names_of(rules.matches[min(together_count, 1)..]) == names_in(written, "match")
    and names_of(rules.vetoes[..rules.vetoes.size - min(apart_count, 1)])
      == names_in(written, "veto")
    and decision_count(rules, together_field) == together_count
    and decision_count(rules, apart_field) == apart_count
    and rules.choices.size == count_in(written, "choose")
}

pub fn parse(text: Str) -> Rules {
  claim if succeeds and tokens.split_statements(text) returns written {
    has_every_statement(result, written)
  }

  var rules = Rules.new(), statements = tokens.split_statements(text), kept_fields = Set<Int>()
  spec unread = statements
  for at, edit statement in statements {
    // The rules hold just what the statements so far have said.
    invariant names_of(rules.matches) == names_in(unread[..at], "match")
    invariant names_of(rules.vetoes) == names_in(unread[..at], "veto")
    invariant decision_count(rules, together_field) == count_in(unread[..at], "together")
    invariant decision_count(rules, apart_field) == count_in(unread[..at], "apart")
    invariant rules.choices.size == count_in(unread[..at], "choose")

    parse_statement(edit statement, edit rules, edit kept_fields)
  }

  if rules.sources.is_empty() {
    fail RuleError { at: Position { line: 1, column: 1 }, message: "the rules declare no source" }
  }

  // This has to wait, since a strip, an alias or a source can come after the test.
  check_literals(rules, rules.matches)
  check_literals(rules, rules.vetoes)
  check_chosen_fields(rules)  // So does this, since `keep` can come after the choice.

  spec as_written = rules
  prove decision_count(rules, together_field) == count_in(unread, "together")
  prove decision_count(rules, apart_field) == count_in(unread, "apart")
  if rules.decisions.any(decision => decision.field == together_field) {
    rules.matches.insert(0, together_match)
  }

  if rules.decisions.any(decision => decision.field == apart_field) {
    rules.vetoes.push(apart_veto)
  }

  prove rules.matches[min(count_in(unread, "together"), 1)..] == as_written.matches
  prove rules.vetoes[..rules.vetoes.size - min(count_in(unread, "apart"), 1)] == as_written.vetoes
  rules
}
