// Reads a cell as the values of its field. The steps are in README.md's order:
//
// 1. A list is split into its items, and blanks and placeholders are left out as gaps (`items_of`).
// 2. An alias or a strip may replace an item (`replacement`).
// 3. What's left is a gap, a value, or a bad number or date (`read_item`).
// 4. Items that have become one value count once (`read_cell`).
//
// The first step looks ahead to the second, since replacing can uncover a placeholder that spans
// several items, as in "eth:N/A". So each item carries its replacement, which is worked out once.
import unicode
import ./rules { Field }
import ./values { InvalidValue, Value }

// An item of a list, or all of any other cell. It has no replacement if it stays as it's written.
type Item { written: Str, replacement: Text? }

fn Item.new(field: Field, written: Str, source: Size?) -> Item {
  from = source else return Item { written, replacement: none }
  Item { written, replacement: replacement(field, written, from) }
}

fn Item.replaced(self) -> Str { @replacement else @written }

// Returns the values in a cell of this source, each once. A value that the rules themselves write
// has no source, so nothing in it is replaced.
pub fn read_cell(field: Field, cell: Str, source: Size? = none) -> List<Value> {
  // No value gets two votes from one record, however many of its spellings the cell lists.
  claim if succeeds {
    every later in 0..result.size {
      every earlier in 0..later { result[earlier].key != result[later].key }
    }
  }

  var found = List<Value>(), keys = Set<Text>()
  for item in items_of(field, cell, source) {
    invariant every value in found { keys.has(value.key) }

    if read_item(field, item) is some(value) and keys.add(value.key) { found.push(value) }
  }

  found
}

fn items_of(field: Field, cell: Str, source: Size?) -> List<Item> {
  separator = field.separator
    else return if field.placeholders.has(cell) { [] } else { [Item(field, cell, source)] }

  parts = values.split(cell, separator)
  if spell_one_placeholder(field, parts, separator) { return [] }
  listed = parts.filter(part => not values.is_blank(part))

  // A single item has no others for a placeholder to span, so this doesn't look ahead. That's why
  // `ignore "x;"` misses "eth:x", which is one of README.md's limits.
  if listed is [only] {
    is_placeholder = field.placeholders.length_at(listed, part => part) > 0
    return if is_placeholder { [] } else { [Item(field, only, source)] }
  }

  without_placeholders(field, listed.map(part => Item(field, part, source)), separator)
}

// Returns whether all of a list is another spelling of a placeholder, as "N/A" is of the code "NA".
fn spell_one_placeholder(field: Field, parts: [Str], separator: Str) -> Bool {
  can_be_one_value = match field.kind {
    :code => true   // A code ignores its separators, whatever they are.
    :host => false  // All after the first dot would be taken for the domain.
    // An invisible separator mustn't turn 1 and 2 into 12.
    :text | :exact | :number | :date => not values.has_invisible(separator)
  }

  can_be_one_value and field.placeholders.has(parts.join(separator))
}

// Leaves out each run of items that spells a placeholder as it's written, or else once it's
// replaced.
fn without_placeholders(field: Field, take items: List<Item>, separator: Str) -> List<Item> {
  placeholders = field.placeholders
  if placeholders.is_empty() { return items }
  has_replacements = items.any(item => item.replacement is not none)
  if has_replacements
      and spell_one_placeholder(field, items.map(item => item.replaced()), separator) {
    return []
  }

  var kept = List<Item>(), at = 0
  while at < items.size {
    var length = placeholders.length_at(items[at..], item => item.written)
    if length == 0 and has_replacements {
      length = placeholders.length_at(items[at..], item => item.replaced())
    }

    if length == 0 { kept.push(items[at]) }
    at += max(length, 1)
  }

  kept
}

// Returns what the source's aliases and strips make of an item, or none if they leave it alone.
// An alias is tried first, and again on what a strip leaves, unless that's a placeholder.
fn replacement(field: Field, written: Str, source: Size) -> Text? {
  spellings = field.spellings
  if spellings.aliased(field.kind, source, written) is some(name) { return name }
  rest = try spellings.stripped(field.kind, source, written)
  if field.placeholders.has(rest) { return rest }
  spellings.aliased(field.kind, source, rest) else rest
}

// Returns none for a gap.
fn read_item(field: Field, item: Item) -> Value? {
  // What the record wrote is never lost, and is only kept beside the value if the two differ.
  claim if succeeds and result is some(value) {
    (value.written else value.text) == unicode.trim(item.written) and value.written != value.text
  }

  text = item.replacement else return values.read_value(field.kind, item.written)
  if field.placeholders.has(text) { return none }
  written: Text = unicode.trim(item.written)
  value = try (values.read_value(field.kind, text) catch e { fail InvalidValue { ..e, written } })
  if value.text == written { value } else { Value { ..value, written } }
}
