// Generates rules and records, and writes them as the files that a user would. It's written from
// README.md, and shares no code with the program.
import random

pub type Kind = text | exact | code | host | number | date

// The last two pass if one decision of that kind names a record on each side.
pub type Word = same | different | both | either | together | apart
pub data Test { word: Word, field: Int = 0, value: Int = 0 }
pub data Rule { name: Text, tests: List<Test> }
pub data Decision { word: Word, rows: List<Size> }

// `place` says where it goes among the statements that follow the declarations.
pub data Choice { field: Size, row: Size, meaning: Int, text: Text, place: Int }

pub type Preference = from(Size) | latest | earliest | highest | lowest | longest | commonest

// These are for one source, or for all of them if they have none.
pub data Strip { source: Size?, prefix: Text, suffix: Text }
pub data Alias { source: Size?, meaning: Int, name: Text, nickname: Int }

pub data Field {
  name: Text,
  kind: Kind,
  is_list: Bool = false,
  preferences: List<Preference> = [],
  ends_with_all: Bool = false,
  strips: List<Strip> = [],
  aliases: List<Alias> = [],
}

pub const size_field = 6
pub const seen_field = 7
const field_count = 8

pub data Source {
  name: Text,
  separator: Text,
  has_ids: Bool,
  columns: List<Size>,      // the fields that its file has, in the file's order
  absent: List<Size> = [],  // Of the others, these are the ones that the rules call absent.
}

// Two values are the same if they have the same meaning. `length` is what a person would count.
// `text` is what the strips and aliases make of `written`, which is in the file.
pub data Value { meaning: Int, text: Text, length: Int, written: Text }
pub data Row { source: Size, cells: List<List<Value>> }

pub data World {
  fields: List<Field>,  // The first is the built-in `source`.
  sources: List<Source>,
  rows: List<Row>,  // in the order of their sources
  matches: List<Rule>,
  vetoes: List<Rule>,
  decisions: List<Decision>,
  choices: List<Choice> = [],
  mark: Text,  // an invisible character to put in values and column names, or nothing
}

pub fn Source.missing(self) -> List<Size> {
  List<Size>.filled_by(field_count - 1, at => at + 1).filter(field => not @columns.has(field))
}

pub fn is_tested(rules: [Rule], field: Size) -> Bool {
  rules.any(rule => rule.tests.any(test => test.field == field))
}

// Returns some ways to write one value. A higher meaning is a higher number or a later date.
fn spellings(kind: Kind, meaning: Int) -> List<Text> {
  n = 3 * meaning * meaning
  day = "2026-03-{(meaning + 1).zero_pad(2)}"
  match kind {
    :text if meaning % 2 == 0 => ["Zoë {n}", "ZOË  {n}", "zoë {n}"]
    :text => ["Zoe {n}", "ZOE  {n}"]
    :exact => [if meaning % 2 == 0 { "x{meaning / 2}" } else { "X{meaning / 2}" }]
    :code => ["AB-{n}", "ab{n}", "a,b \"{n}\""]
    :host => ["h{n}", "H{n}.north.example", "h{n}.south"]
    :number => ["{n - 5}", (n - 5).zero_pad(4)]
    :date => [day, "{day}T01:00:00+01:00"]
  }
}

// Puts an invisible character before one of the characters of a text, or after the last.
fn marked(text: Str, mark: Str, place: Int) -> Text {
  var parts = text.char_list().map(char => "{char}")
  parts.insert(place % (parts.size + 1), mark)
  parts.join("")
}

fn pick<T: Copy>(edit rng: random.Rng, options: [T]) -> T { options[rng.below(options.size)] }

pub fn shuffled_range(edit rng: random.Rng, start: Size, end: Size) -> List<Size> {
  var numbers = List<Size>.filled_by(end - start, at => start + at)
  rng.shuffle(edit numbers)
  numbers
}

fn random_fields(edit rng: random.Rng, source_count: Int) -> List<Field> {
  var fields: List<Field> = [Field { name: "source", kind: :exact }]
  for number in 1..=5 {
    fields.push(Field { name: "f{number}", kind: pick(edit rng, Kind.all), is_list: number < 5 })
  }

  fields.extend([Field { name: "size", kind: :number }, Field { name: "seen", kind: :date }])
  options = List<Preference>.filled_by(source_count, source => :from(source))
    + [Preference.latest, :earliest, :highest, :lowest, :longest, :commonest]
  for edit field in fields[1..] {
    field.preferences = List.filled_by(rng.below(4), _ => pick(edit rng, options))
    field.ends_with_all = rng.below(4) == 0
  }

  fields
}

// Each source's own statements differ from the others', so a value is misread under the wrong ones.
// No affix fits a plain spelling, and a nickname is the spelling of a meaning that no value has.
fn add_statements(edit rng: random.Rng, edit field: Field, source_count: Int) {
  if rng.below(2) == 0 {
    field.strips.push(Strip { source: none, prefix: "p:", suffix: "@s" })
  }

  for source in 0..source_count {
    if rng.below(2) == 0 {
      field.strips.push(Strip { source, prefix: "p: q{source}/", suffix: " u{source}@s" })
    }
  }

  for meaning in 0..4 {
    name = pick(edit rng, spellings(field.kind, meaning))
    if rng.below(3) == 0 {
      field.aliases.push(Alias { source: none, meaning, name, nickname: 20 + meaning })
    }

    for source in 0..source_count {
      nickname = 10 + (meaning + source) % 4
      if rng.below(3) == 0 {
        field.aliases.push(Alias { source, meaning, name, nickname })
      }
    }
  }
}

fn Field.strips_in(self, source: Size) -> List<Strip> {
  @strips.filter(strip => strip.source is none or strip.source == source)
}

// Sometimes adds a prefix, a suffix or both that the source strips.
fn with_affixes(edit rng: random.Rng, field: Field, source: Size, text: Str) -> Text {
  strips = field.strips_in(source)
  prefix = pick(edit rng, strips.map(strip => strip.prefix) + [""])
  suffix = pick(edit rng, strips.map(strip => strip.suffix) + [""])
  if field.kind is :exact { prefix + text + suffix } else { prefix.upper_ascii() + text + suffix }
}

fn random_cell(
  edit rng: random.Rng,
  field: Field,
  source: Size,
  value_count: Int,
  mark: Str,
) -> List<Value> {
  size = if field.is_list { pick(edit rng, [0, 0, 0, 1, 1, 1, 2]) } else { min(rng.below(3), 1) }
  List.filled_by(size, _ => {
    meaning = rng.below(value_count)
    aliases = field.aliases.filter(
      alias => alias.meaning == meaning and (alias.source is none or alias.source == source)
    )
    spelled = pick(edit rng, aliases.map(alias => alias.nickname) + [meaning])
    plain = pick(edit rng, spellings(field.kind, spelled))
    affixed = with_affixes(edit rng, field, source, plain)
    var written = copy affixed
    for _ in 0..rng.below(4) { written = marked(written, mark, rng.below(100)) }
    if not mark.is_empty() and rng.below(4) == 0 { written.add(" {mark}") }

    seen = aliases.first()?.name else plain
    text = if aliases.is_empty() and affixed == plain { written } else { seen }
    Value { meaning, text, length: seen.char_count(), written }
  })
}

fn random_tests(
  edit rng: random.Rng,
  source_count: Int,
  first: Word,
  others: [Word],
) -> List<Test> {
  List.filled_by(pick(edit rng, [1, 1, 1, 2, 2, 2, 3]), at => {
    word = if at == 0 { first } else { pick(edit rng, others) }
    field = if rng.below(2) == 0 { 1 + rng.below(4) } else { rng.below(field_count) }
    Test { word, field, value: rng.below(if field == 0 { source_count } else { 2 }) }
  })
}

fn random_decisions(edit rng: random.Rng, sources: [Source], rows: [Row]) -> List<Decision> {
  var decisions = List<Decision>()
  for _ in 0..pick(edit rng, [0, 0, 0, 1, 2, 3, 5]) {
    named = shuffled_range(edit rng, 0, rows.size).filter(row => sources[rows[row].source].has_ids)
    if named.size < 2 { break }
    word = pick(edit rng, [Word.together, :apart])
    decisions.push(Decision { word, rows: named.first_items(pick(edit rng, [2, 2, 3, 5])) })
  }

  decisions
}

// The values come from a small range, so that matches, chains and vetoes are all common.
pub fn random_world(edit rng: random.Rng) -> World {
  var sources = ["west", "east", "north", "lab"].first_items(1 + rng.below(4)).map(name => Source {
    name,
    separator: pick(edit rng, [",", "|"]),
    has_ids: rng.below(4) > 0,
    columns: shuffled_range(edit rng, 1, field_count)[pick(edit rng, [0, 0, 0, 1, 2])..],
  })

  var fields = random_fields(edit rng, sources.size)
  if rng.below(2) == 0 {
    for edit field in fields[1..] { add_statements(edit rng, edit field, sources.size) }
  }

  value_count = 2 + rng.below(8)
  mark = pick(edit rng, ["", "", "", "\u{ad}", "\u{200b}", "\u{3164}"])
  rows = List
    .filled_by(rng.below(16), _ => {
      source = rng.below(sources.size)
      text = sources[source].name
      var cells: List<List<Value>> = [
        [Value { meaning: source, text, length: text.size, written: text }],
      ]
      for field in 1..field_count {
        cell = random_cell(edit rng, fields[field], source, value_count, mark)
        cells.push(if sources[source].columns.has(field) { cell } else { [] })
      }

      Row { source, cells }
    })
    .sorted_by(row => row.source)

  matches = List.filled_by(1 + rng.below(4), number => Rule {
    name: "m{number}",
    tests: random_tests(edit rng, sources.size, :same, [:same, :same, :both, :either]),
  })

  words = [Word.same, :different, :both, :either]
  vetoes = List.filled_by(pick(edit rng, [0, 0, 1, 1, 2, 2, 4]), number => {
    first = if rng.below(3) > 0 { Word.different } else { pick(edit rng, words) }
    Rule { name: "v{number}", tests: random_tests(edit rng, sources.size, first, words) }
  })

  for edit source in sources {
    source.absent = source.missing().filter(field => is_tested(vetoes, field) or rng.below(2) == 0)
  }

  decisions = random_decisions(edit rng, sources, rows)
  World { fields, sources, rows, matches, vetoes, decisions, mark }
}

// Most of these are for a value that one of the entry's records has, in a field that keeps one.
pub fn random_choices(edit rng: random.Rng, world: World, entries: [List<Size>]) -> List<Choice> {
  var choices = List<Choice>()
  if entries.is_empty() { return choices }
  for _ in 0..1 + rng.below(8) {
    is_careless = rng.below(20) == 0
    entry =
      entries.first_where(each => each.size > 1 and rng.below(2) == 0) else pick(edit rng, entries)
    row = pick(edit rng, entry)
    field = field_count - 1 - rng.below(if is_careless { 4 } else { 3 })
    cell = world.rows[pick(edit rng, entry)].cells[field]
    is_allowed =
      world.sources[world.rows[row].source].has_ids and not world.fields[field].ends_with_all
    if not is_careless and (cell.is_empty() or not is_allowed) { continue }

    // 20 is a spelling of some aliases, and no record has it as a value.
    meaning = cell.first()?.meaning else pick(edit rng, [0, 1, 20])
    spelled = pick(edit rng, spellings(world.fields[field].kind, meaning))
    text = marked(spelled, world.mark, rng.below(100))
    choices.push(Choice { field, row, meaning, text, place: rng.below(1000) })

    // A second choice for the same field of the entry may agree or not.
    if world.rows[pick(edit rng, entry)].cells[field] is [other] and rng.below(3) == 0 {
      choices.push(Choice {
        field,
        row: pick(edit rng, entry),
        meaning: other.meaning,
        text: other.text,
        place: rng.below(1000),
      })
    }
  }

  choices
}

// Runs a check on several worlds for each seed, since each is quick.
pub fn for_worlds(seed: u64, check: fn(World, edit random.Rng)) {
  var rng = random.new(seed)
  for _ in 0..10 { check(random_world(edit rng), edit rng) }
}

// Every source uses the same ids, and not in their alphabetical order.
fn World.id(self, row: Size) -> Text {
  source = @rows[row].source
  line = 2 + @rows[..row].count(earlier => earlier.source == source)
  if @sources[source].has_ids { "r{line * 7 % 17}" } else { "{line}" }
}

pub fn World.name(self, row: Size) -> Text { "{@sources[@rows[row].source].name}:{@id(row)}" }

pub fn World.test_text(self, test: Test) -> Text {
  field = @fields[test.field]
  if test.word is :same | :different { return "{test.word.name} {field.name}" }
  value = if test.field == 0 {
    @sources[test.value].name
  } else {
    spellings(field.kind, test.value)[0]
  }

  "{test.word.name} {field.name} is \"{marked(value, @mark, test.field)}\""
}

pub fn World.preference_text(self, preference: Preference) -> Text {
  match preference {
    :from(source) => "from {@sources[source].name}"
    :latest => "latest seen"
    :earliest => "earliest seen"
    :highest => "highest size"
    :lowest => "lowest size"
    :longest => "longest"
    :commonest => "commonest"
  }
}

fn World.rule_text(self, rule: Rule) -> Text {
  "\"{rule.name}\": {rule.tests.map(test => @test_text(test)).join("\n  and ")}"
}

fn World.scope_text(self, source: Size?) -> Text {
  if source is some(number) { " in {@sources[number].name}" } else { "" }
}

// Returns the strips and the aliases, in an order that varies from world to world.
fn World.spelling_lines(self) -> List<Text> {
  var lines = List<Text>()
  for field in @fields {
    for strip in field.strips {
      affixes = "prefix \"{marked(strip.prefix, @mark, lines.size)}\", suffix \"{strip.suffix}\""
      lines.push("strip {field.name}{@scope_text(strip.source)}: {affixes}")
    }

    for alias in field.aliases {
      name = alias.name.replace(`"`, `\"`)
      spelling = marked(spellings(field.kind, alias.nickname)[0], @mark, lines.size)
      lines.push("alias {field.name} \"{name}\"{@scope_text(alias.source)}: \"{spelling}\"")
    }
  }

  var rng = random.new(u64(lines.size))
  rng.shuffle(edit lines)
  lines
}

// Returns the world with its replacements made in the files, and with no strips or aliases.
pub fn World.cleaned_by_hand(self) -> World {
  var cleaned = copy self
  for edit field in cleaned.fields { field = Field { ..field, strips: [], aliases: [] } }
  for edit row in cleaned.rows {
    for edit cell in row.cells {
      for edit value in cell { value.written = value.text }
    }
  }

  cleaned
}

pub fn World.choice_text(self, choice: Choice) -> Text {
  text = choice.text.replace(`"`, `\"`)
  "choose {@fields[choice.field].name} \"{text}\" for {@name(choice.row)}"
}

pub fn World.rules_text(self) -> Text {
  var lines = List<Text>()
  for field in @fields[1..] {
    split = if field.is_list { `, split ";"` } else { "" }
    ignored = "ignore \"N/A\", ignore \"{marked("none", @mark, lines.size)}\""
    lines.push("field {field.name}: {field.kind.name}, {ignored}{split}")
  }

  for source in @sources {
    var parts = source.absent.map(field => "{@fields[field].name} absent")
    if source.columns.has(1) { parts.push("f1 from \"{source.name} one\"") }
    columns = if parts.is_empty() { "" } else { ": {parts.join(", ")}" }
    lines.push("source {source.name} split \"{source.separator}\"{columns}")
  }

  declared = lines.size
  spelling_lines = @spelling_lines()
  lines.extend(spelling_lines[..spelling_lines.size / 2])
  for rule in @matches { lines.push("match {@rule_text(rule)}") }
  for rule in @vetoes { lines.push("veto {@rule_text(rule)}") }
  for decision in @decisions {
    lines.push("{decision.word.name} {decision.rows.map(row => @name(row)).join(", ")}")
  }

  for field in @fields {
    var parts = field.preferences.map(preference => @preference_text(preference))
    if field.ends_with_all { parts.push("all") }
    if not parts.is_empty() { lines.push("keep {field.name}: {parts.join(", ")}") }
  }

  lines.extend(spelling_lines[spelling_lines.size / 2..])
  for choice in @choices {
    lines.insert(declared + choice.place % (lines.size - declared + 1), @choice_text(choice))
  }

  lines.join("\n")
}

pub fn World.file_text(self, number: Size) -> Text {
  source = @sources[number]
  var text = if source.has_ids { "id" } else { "notes" }
  for field in source.columns {
    name = if field == 1 { "{source.name} one" } else { @fields[field].name }
    text.add(source.separator + marked(name, @mark, number + field))
  }

  for at, row in @rows {
    if row.source != number { continue }
    text.add("\n{@id(at)}")
    for field in source.columns {
      gaps = ["", " ", "N/A", if @fields[field].kind is :exact { "none" } else { "NONE" }]
      strips = @fields[field].strips_in(number)
      prefix = strips.get(at % 3)?.prefix else ""
      gap = marked(prefix + gaps[(at + field) % 4], @mark, at)
      values = row.cells[field].map(value => value.written.replace(`"`, `""`))
      text.add("{source.separator}\"{if values.is_empty() { gap } else { values.join(" ; ") }}\"")
    }
  }

  text
}
