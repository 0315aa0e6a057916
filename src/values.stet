// The values in a record, and when two spellings count as the same value.
import time
import unicode

// How a field's values are compared. `expected` describes a valid value, for error messages.
pub table Kind | expected: Str {
  text         | "text"
  exact        | "text"
  code         | "a code"
  host         | "a host name"
  number       | "a whole number"
  date         | "a date such as 2026-11-30 or 2026-11-30T09:00:00Z"
}

pub data Value {
  text: Text,             // as it's shown, without the spaces around it
  key: Text,              // Two values of a field are the same if their keys are equal.
  rank: Int = 0,          // the order of a number or a date
  written: Text? = none,  // what the source wrote, if a strip or an alias made other text of it
}

pub data InvalidValue { text: Text, kind: Kind, written: Text? = none }

InvalidValue is Shown {
  fn text(self) -> Text { "\"{@text}\" isn't {@kind.expected}{written_note(@written)}" }
}

// Returns what follows a value that its record wrote differently.
pub fn written_note(written: Text?) -> Text {
  if written is some(text) { " (written \"{text}\")" } else { "" }
}

// A zero-width space and NUL are invisible. A tab or a line break is a space.
fn is_invisible(char: Char) -> Bool {
  if char is ' '..='~' or char.is_space() { return false }
  unicode.is_default_ignorable(char) or unicode.category(char) is :control
}

pub fn has_invisible(text: Str) -> Bool { text.chars.any(is_invisible) }

// Returns the text without its invisible characters.
pub fn visible(text: Str) -> Text {
  if not has_invisible(text) { return text }
  var kept = ""
  for char in text.chars {
    if not is_invisible(char) { kept.push_char(char) }
  }

  kept
}

// Returns whether there's nothing to see. A cell that looks empty may hold a zero-width space.
pub fn is_blank(text: Str) -> Bool {
  text.chars.all(char => char.is_space() or is_invisible(char))
}

// Counts the characters that the value was read from.
pub fn Value.length(self) -> Int { unicode.trim(visible(@text)).char_count() }

// A character as a separator, a prefix or a suffix sees it, and the bytes that it takes up.
pub data Placed { char: Char, start: Size, end: Size }

// Returns a text's characters, without the invisible ones that aren't in `kept`. CR LF is one.
pub fn characters(text: Str, kept: Str = "") -> List<Placed> {
  var placed = List<Placed>(), previous: Char? = none
  for (start, char) in unicode.char_indices(text) {
    if is_invisible(char) and not kept.chars.any(each => each == char) { continue }
    end = start + char.utf8_size()
    if previous == '\r' and char == '\n' {
      placed[placed.size - 1].end = end
    } else {
      placed.push(Placed { char, start, end })
    }

    previous = char
  }

  placed
}

// Returns whether characters are those of a separator, a prefix or a suffix. A plain space there
// fits any one space.
pub fn fits(wanted: [Char], found: [Char]) -> Bool {
  if wanted.size != found.size { return false }
  for at, char in wanted {
    if found[at] != char and not (char == ' ' and found[at].is_space()) { return false }
  }

  true
}

// Splits a text as if its invisible characters weren't there, apart from any that the separator
// has. The parts are as they were written.
pub fn split(text: Str, separator: Str) -> List<Str> {
  may_be_respaced = separator.has(' ') and text.chars.any(char => char != ' ' and char.is_space())
  if not (may_be_respaced or has_invisible(text)) { return text.split_text(separator) }
  wanted = separator.char_list()
  placed = characters(text, kept: separator)
  chars = placed.map(each => each.char)

  var parts = List<Str>(), start = 0, at = 0
  while at < chars.size {
    if fits(wanted, chars[at..].first_items(wanted.size)) {
      parts.push(text[start..placed[at].start])
      at += wanted.size
      start = placed[at - 1].end
    } else {
      at += 1
    }
  }

  parts.push(text[start..])
  parts
}

// Ignores case, and how much space there is between words.
fn words_key(text: Str) -> Text { unicode.name_key(unicode.words(text).join(" ")) }

// Ignores invisible characters too.
pub fn text_key(text: Str) -> Text { words_key(visible(text)) }

fn code_key(text: Str) -> Text {
  var key = ""
  for char in unicode.name_key(text).chars {
    if unicode.is_letter(char) or unicode.is_digit(char) { key.push_char(char) }
  }

  key
}

fn is_number(text: Str) -> Bool {
  not text.is_empty() and text.bytes.all(byte => byte.is_digit())
}

// Drops the domain. An IP address is kept whole, or every 10.x.x.x would be the same host.
fn host_key(text: Str) -> Text {
  (name, domain) = text.cut('.')
  (next, _) = (domain else "").cut('.')
  is_address = name.has(':') or (is_number(name) and is_number(next))
  words_key(if is_address or name.is_empty() { text } else { name })
}

fn read_moment(text: Str) -> Moment? {
  if time.Date.parse(text) is some(date) { date.start_of_day() } else { time.parse(text) }
}

// Returns none for a gap: text with nothing in it to compare, such as "" or the code "--".
pub fn read_value(kind: Kind, written: Str) -> Value? {
  text = unicode.trim(written)
  if is_blank(text) { return none }
  cleaned = visible(text)
  seen = unicode.trim(cleaned)
  value = match kind {
    :text => Value { text, key: words_key(seen) }
    :exact => Value { text, key: seen }
    :code => Value { text, key: code_key(seen) }
    :host => Value { text, key: host_key(seen) }
    :number => {
      number = seen.to_int() else fail InvalidValue { text, kind }
      Value { text, key: "{number}", rank: number }
    }
    :date => {
      moment = read_moment(seen) else fail InvalidValue { text, kind }
      Value { text, key: "{moment.micros()}", rank: moment.micros() }
    }
  }

  if value.key.is_empty() { none } else { value }
}
