// What the `alias` statements say about one field.
import ./values { Kind }

// The sources that a statement applies to.
pub type Scope = everywhere | only(source: Size)

fn Scope.covers(self, source: Size) -> Bool { self is :everywhere or self == :only(source) }

fn Scope.overlaps(self, other: Scope) -> Bool {
  self is :everywhere or other is :everywhere or self == other
}

pub data Alias {
  scope: Scope,
  name: Text,   // exactly as the rules write it
  value: Text,  // what the alias's spellings become, which is its name as a cell would be read
  line: Int,
}

// A spelling already belongs to the alias on this line, which has another name.
pub data Taken { name: Text, line: Int }

pub type Spellings {
  aliases: Map<Text, List<Alias>> = Map(),  // by a spelling's key, with one at most for each scope
}

pub fn Spellings.new() -> Spellings { Spellings {} }

// Makes the value that has this key one of the alias's spellings.
pub fn Spellings.add_spelling(edit self, key: Str, alias: Alias) {
  edit others = @aliases.get_or_insert(key, [])
  for other in others {
    if other.scope.overlaps(alias.scope) and other.name != alias.name {
      fail Taken { name: other.name, line: other.line }
    }
  }

  if not others.any(other => other.scope == alias.scope) { others.push(alias) }
}

// Returns what an alias makes of a text in this source, if it's a spelling of one.
pub fn Spellings.aliased(self, kind: Kind, source: Size, text: Str) -> Text? {
  if @aliases.is_empty() { return none }

  // No spelling is a bad number or date.
  value = try (values.read_value(kind, text) catch _ { none })
  (try @aliases.get(value.key)).first_where(alias => alias.scope.covers(source))?.value
}
