import ./values

// Tries one placeholder, or one item of it, on one text.
fn spells(kind: Kind, text: Str, placeholder: Str) -> Bool {
  match (values.read_value(kind, placeholder) catch _ { none }) {
    some(value) => (values.read_value(kind, text) catch _ { none })?.key == value.key
    none => values.text_key(text) == values.text_key(placeholder)
  }
}

fn starts_with(kind: Kind, items: [Str], pieces: [Str]) -> Bool {
  for at, piece in pieces {
    if not (items.get(at) is some(item) and spells(kind, item, piece)) { return false }
  }

  true
}

const words: List<Str> = ["1", "01", "a", "A", "a1", "-", "1970-01-01", "1970-01-01T00:00:00Z"]

fn words_for(picks: [u8]) -> List<Str> {
  picks.first_items(3).map(pick => words[Int(pick) % words.size])
}

test "looking placeholders up is the same as trying each" (
  ignored: List<List<u8>>,
  picks: List<u8>,
) {
  lists = ignored.map(each => words_for(each))
  texts = lists.map(pieces => pieces.join("/"))
  for kind in Kind.all {
    placeholders = Placeholders(kind, "/", texts)
    for items in lists.map(pieces => pieces + words_for(picks)) + [words_for(picks)] {
      cell = items.join("/")
      expect placeholders.has(cell) == texts.any(text => spells(kind, cell, text))

      fitting =
        (lists + texts.map(text => [text[..]])).filter(pieces => starts_with(kind, items, pieces))
      expect placeholders.length_at(items, item => item)
        == (fitting.map(pieces => pieces.size).max() else 0)
    }
  }
}
