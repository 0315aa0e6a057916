// Compares strips and aliases with a slow model, on texts so short that they often collide. The
// model is written from README.md, and shares no code with the program.
import random
import unicode
import ./cells { read_cell }
import ./parser
import ./rules { first_declared_field }

const mark = "\u{200b}"
const source_count = 2

type Kind = text | exact | code | number
type Word = prefix | suffix | alias

// A statement with no source is for them all. Only an alias has a name.
data Statement { word: Word, source: Int?, name: Text, text: Text }

data Model { kind: Kind, ignored: Text, statements: List<Statement> }

type Outcome = gap | bad | value(Text)

// Each of these is one space.
const spaces: List<Text> = [" ", "\t", "\r\n", "\u{a0}"]

fn seen(text: Str) -> Text { unicode.trim(text.replace(mark, "")) }

fn plainly_spaced(text: Str) -> Text {
  var plain: Text = text
  for space in spaces { plain = plain.replace(space, " ") }
  plain
}

// Returns the characters, with CR LF as one.
fn characters(text: Str) -> List<Text> {
  text.replace("\r\n", "\n").char_list().map(char => "{char}".replace("\n", "\r\n"))
}

// Returns what two values share if they're the same, or none for a bad number.
fn Model.key(self, text: Str) -> Text? {
  lower = plainly_spaced(seen(text)).lower_ascii()
  match @kind {
    :text => lower.words().list().join(" ")
    :exact => seen(text)
    :code => lower.replace("-", "").replace(" ", "")
    :number => if lower.is_empty() { "" } else { "{try lower.to_int()}" }
  }
}

fn Model.are_same(self, left: Str, right: Str) -> Bool {
  @key(left) is not none and @key(left) == @key(right)
}

fn Model.plainly(self, text: Str) -> Outcome {
  if @are_same(text, "") or @are_same(text, @ignored) { return :gap }
  if @key(text) is none { :bad } else { :value(unicode.trim(text)) }
}

fn Model.applying(self, word: Word, source: Int) -> List<Statement> {
  @statements.filter(each => each.word == word and (each.source else source) == source)
}

fn Model.is_spelling(self, alias: Statement, text: Str) -> Bool {
  @are_same(alias.name, text) or @are_same(alias.text, text)
}

fn Model.name_for(self, source: Int, text: Str) -> Text? {
  unicode.trim((try @applying(:alias, source).first_where(alias => @is_spelling(alias, text))).name)
}

// Returns whether a piece of a value is this prefix or suffix.
fn Model.fits(self, affix: Str, piece: Str) -> Bool {
  (wanted, found) = (characters(affix.replace(mark, "")), characters(piece))
  if wanted.size != found.size { return false }
  for at, char in wanted {
    is_same = if @kind is :exact { char == found[at] } else { char.equals_no_case_ascii(found[at]) }
    if not (is_same or (char == " " and spaces.has(found[at]))) { return false }
  }

  true
}

// Tries every way to cut the text, from the longest piece down.
fn Model.without(self, word: Word, source: Int, text: Str) -> Text {
  chars = characters(text)
  for size in reverse 1..=chars.size {
    cut = if word is :prefix { size } else { chars.size - size }
    (before, after) = (chars[..cut].join(""), chars[cut..].join(""))
    (piece, rest) = if word is :prefix { (before, after) } else { (after, before) }
    if @applying(word, source).any(each => @fits(each.text, piece)) { return rest }
  }

  text
}

// Returns the source's prefixes or suffixes. One with a space at its outer end fits no value.
fn Model.labels(self, word: Word, source: Int) -> List<Text> {
  @applying(word, source)
    .map(each => each.text.replace(mark, ""))
    .filter(text => if word is :prefix {
      text.trim_start() == text
    } else {
      text.trim_end() == text
    })
}

// Returns whether a text is one label, or a prefix and a suffix that the rules put a space between.
fn Model.has_no_value(self, source: Int, text: Str) -> Bool {
  (prefixes, suffixes) = (@labels(:prefix, source), @labels(:suffix, source))
  if (prefixes + suffixes).any(label => @fits(seen(label), text)) { return true }
  chars = characters(text)
  for cut in 0..=chars.size {
    (before, after) = (seen(chars[..cut].join("")), seen(chars[cut..].join("")))
    for prefix in prefixes.filter(label => @fits(seen(label), before)) {
      for suffix in suffixes.filter(label => @fits(seen(label), after)) {
        if prefix + suffix != seen(prefix) + seen(suffix) { return true }
      }
    }
  }

  false
}

fn Model.read(self, source: Int, text: Str) -> Outcome {
  if @plainly(text) is :gap { return :gap }
  if @name_for(source, text) is some(name) { return :value(name) }
  if @has_no_value(source, seen(text)) { return :gap }
  rest = @without(:suffix, source, @without(:prefix, source, seen(text)))
  if rest == seen(text) { return @plainly(text) }
  if @plainly(rest) is :gap { return :gap }
  if @name_for(source, rest) is some(name) { :value(name) } else { @plainly(rest) }
}

fn Model.has_mistake(self) -> Bool {
  for each in @statements {
    if each.word is not :alias and seen(each.text).is_empty() { return true }
    if each.word is :alias and [each.name, each.text].any(text => @plainly(text) is :gap | :bad) {
      return true
    }
  }

  for source in 0..source_count {
    for one in @applying(:alias, source) {
      for other in @applying(:alias, source) {
        is_shared = @is_spelling(one, other.name) or @is_spelling(one, other.text)
        if is_shared and one.name != other.name { return true }
      }
    }
  }

  false
}

fn Model.allows_test(self, text: Str) -> Bool {
  for source in 0..source_count {
    if not (@read(source, text) is :value(found) and @are_same(found, text)) { return false }
  }

  true
}

// The statements are shuffled together with any other lines.
fn Model.rules_text(self, edit rng: random.Rng, others: [Text]) -> Text {
  var lines = others + @statements.map(each => {
    scope = if each.source is some(source) { " in s{source}" } else { "" }
    match each.word {
      :alias => "alias x \"{each.name}\"{scope}: \"{each.text}\""
      :prefix | :suffix => "strip x{scope}: {each.word.name} \"{each.text}\""
    }
  })

  rng.shuffle(edit lines)
  "field x: {@kind.name}, ignore \"{@ignored}\"\nsource s0\nsource s1\n{lines.join("\n")}"
}

fn random_text(edit rng: random.Rng, max_size: Int) -> Text {
  pieces = ["1", "1", "1", "2", "2", "0", "a", "A", "-", " ", " ", "\t", mark]
  List.filled_by(1 + rng.below(max_size), _ => pieces[rng.below(pieces.size)]).join("")
}

// A cell can have a line break too, which the rules can't.
fn random_cell(edit rng: random.Rng) -> Text {
  characters(random_text(edit rng, 5))
    .map(char => if char == " " { spaces[rng.below(spaces.size)] } else { char })
    .join("")
}

fn random_model(edit rng: random.Rng) -> Model {
  statements = List.filled_by(rng.below(7), _ => Statement {
    word: Word.all[rng.below(3)],
    source: if rng.below(2) == 0 { none } else { rng.below(source_count) },
    name: random_text(edit rng, 2),
    text: random_text(edit rng, 3),
  })

  Model { kind: Kind.all[rng.below(4)], ignored: "2", statements }
}

fn is_accepted(rules_text: Str) -> Bool {
  _ = parser.parse(rules_text) catch _ { return false }
  true
}

test "rules are refused just when the model says so, in any order" (seed: u64) {
  var rng = random.new(seed)
  for _ in 0..50 {
    model = random_model(edit rng)
    expect is_accepted(model.rules_text(edit rng, [])) == not model.has_mistake()
    text = random_text(edit rng, 3)
    expect is_accepted(model.rules_text(edit rng, ["veto \"v\": either x is \"{text}\""]))
      == (not model.has_mistake() and model.allows_test(text))
  }
}

test "a value is read as the model reads it, in any order of the statements" (seed: u64) {
  var rng = random.new(seed)
  for _ in 0..20 {
    model = random_model(edit rng)
    if model.has_mistake() { continue }
    field = parser.parse(model.rules_text(edit rng, [])).fields[first_declared_field]
    for _ in 0..50 {
      (source, cell) = (rng.below(source_count), random_cell(edit rng))
      found = read_cell(field, cell, source) catch _ {
        expect model.read(source, cell) == :bad
        continue
      }

      match model.read(source, cell) {
        :value(text) => {
          written: Text? = if text == unicode.trim(cell) { none } else { unicode.trim(cell) }
          expect found.map(value => (value.text, value.written)) == [(text, written)]
        }
        :gap => expect found.is_empty()
        :bad => panic("a bad number was accepted")
      }
    }
  }
}

// This asks nothing of how a strip works: it only writes the rules' own labels into a cell.
test "a label with no value beside it gives nothing to match on" (seed: u64) {
  var rng = random.new(seed)
  for _ in 0..20 {
    var model = random_model(edit rng)
    model.statements.retain(each => each.word is not :alias)
    if model.has_mistake() { continue }
    field = parser.parse(model.rules_text(edit rng, [])).fields[first_declared_field]
    source = rng.below(source_count)
    for label in model.labels(:prefix, source) + model.labels(:suffix, source) {
      space = spaces[rng.below(spaces.size)]
      for cell in [label, seen(label), space + seen(label) + space, label.replace(" ", space)] {
        expect read_cell(field, cell, source).is_empty()
      }
    }
  }
}
