// The values that a field ignores, such as "N/A". They're looked up by their keys, so a cell costs
// the same however many there are.
import ./values { Kind }

// A point that some placeholders reach after their first items. The maps lead on by the next item:
// by its key, or as text if it isn't a value of the field's kind, as "unknown" isn't a date.
type Node {
  by_key: Map<Text, Size> = Map(),
  by_text: Map<Text, Size> = Map(),
  is_end: Bool = false,
}

// From the first node, each placeholder is one item. From the second, it's also split as a list is.
const whole = 0
const in_list = 1

pub type Placeholders { kind: Kind, nodes: List<Node> }

pub fn Placeholders.new(kind: Kind, separator: Text?, texts: [Text]) -> Placeholders {
  var placeholders = Placeholders { kind, nodes: [Node {}, Node {}] }
  for text in texts {
    placeholders.add(whole, [text[..]])
    if separator is some(between) {
      placeholders.add(in_list, [text[..]])
      placeholders.add(
        in_list,
        values.split(text, between).filter(item => not values.is_blank(item)),
      )
    }
  }

  placeholders
}

fn Placeholders.key_of(self, item: Str) -> Text? {
  (values.read_value(@kind, item) catch _ { none })?.key
}

fn Placeholders.add(edit self, root: Size, items: [Str]) {
  var node = root
  for item in items {
    unused = @nodes.size
    node = match @key_of(item) {
      some(key) => @nodes[node].by_key.get_or_insert(key, unused)
      none => @nodes[node].by_text.get_or_insert(values.text_key(item), unused)
    }

    if node == unused { @nodes.push(Node {}) }
  }

  @nodes[node].is_end = true
}

// Returns how many of the first items spell a placeholder, at the most.
fn Placeholders.longest_from<T>(self, root: Size, items: [T], text_of: fn(T) -> Str) -> Size {
  if @is_empty() { return 0 }
  var reached: List<Size> = [root], longest: Size = 0
  for at, item in items {
    text = text_of(item)
    var next = List<Size>()
    for number in reached {
      node = @nodes[number]
      if not node.by_key.is_empty()
          and @key_of(text) is some(key)
          and node.by_key.get(key) is some(found) {
        next.push(found)
      }

      if not node.by_text.is_empty() and node.by_text.get(values.text_key(text)) is some(found) {
        next.push(found)
      }
    }

    if next.is_empty() { break }
    if next.any(number => @nodes[number].is_end) { longest = at + 1 }
    reached = next
  }

  longest
}

pub fn Placeholders.is_empty(self) -> Bool { @nodes.size == 2 }

// Returns whether a text is a way to write one of them.
pub fn Placeholders.has(self, text: Str) -> Bool { @longest_from(whole, [text], each => each) > 0 }

// Returns how many items the longest placeholder at the start of a list takes up, or 0 if there's
// none. A placeholder that has the separator in it, as "N/A" has "/", takes up several.
pub fn Placeholders.length_at<T>(self, items: [T], text_of: fn(T) -> Str) -> Size {
  @longest_from(in_list, items, text_of)
}
