// What the `strip` and `alias` statements say about one field.
import unicode
import ./values { Kind, Placed }

// The sources that a statement applies to.
pub type Scope = everywhere | only(source: Size)

spec fn applies(scope: Scope, source: Int) -> Bool {
  match scope {
    :everywhere => true
    :only(named) => named == source
  }
}

fn Scope.covers(self, source: Size) -> Bool { self is :everywhere or self == :only(source) }

fn Scope.overlaps(self, other: Scope) -> Bool {
  self is :everywhere or other is :everywhere or self == other
}

pub data Alias {
  scope: Scope,
  name: Text,   // exactly as the rules write it
  value: Text,  // what the alias's spellings become, which is its name as a cell would be read
  line: Int,
}

// A spelling already belongs to the alias on this line, which has another name.
pub data Taken { name: Text, line: Int }

pub type End = prefix | suffix

// Text to remove from one end of a value. It has no invisible characters, and is folded. Its label
// is all of it but any space that comes between it and the value.
type Affix { scope: Scope, end: End, chars: List<Char>, label_size: Size }
  claim @label_size <= @chars.size

fn End.edge(self, chars: [Char], size: Size) -> [Char] {
  if self is :prefix { chars.first_items(size) } else { chars.last_items(size) }
}

fn Affix.has_space(self) -> Bool { @label_size < @chars.size }

pub type Spellings {
  affixes: List<Affix> = [],
  aliases: Map<Text, List<Alias>> = Map(),  // by a spelling's key, with one at most for each scope
}
  // No spelling has two names in one source, so it can't matter which alias came first.
  claim every _, sharing in @aliases {
    every one in sharing {
      every other in sharing {
        every source: Size {
          if applies(one.scope, source) and applies(other.scope, source) { one.name == other.name }
        }
      }
    }
  }

pub fn Spellings.new() -> Spellings { Spellings {} }

// In this source, the value that has this key is a spelling of an alias with this name.
spec fn Spellings.has_name(self, key: Str, source: Int, name: Text) -> Bool {
  @aliases.get(key) is some(sharing)
    and any alias in sharing { applies(alias.scope, source) and alias.name == name }
}

// Makes the value that has this key one of the alias's spellings.
pub fn Spellings.add_spelling(edit self, key: Str, alias: Alias) {
  // It adds the spelling in just the alias's sources, and no other spelling is lost.
  claim if succeeds {
    every spelling: Text, source: Size, name: Text {
      @has_name(spelling, source, name)
        == ((old self).has_name(spelling, source, name)
          or (spelling == key and applies(alias.scope, source) and name == alias.name))
    }
  }

  edit others = @aliases.get_or_insert(key, [])
  for other in others {
    if other.scope.overlaps(alias.scope) and other.name != alias.name {
      fail Taken { name: other.name, line: other.line }
    }
  }

  if not others.any(other => other.scope == alias.scope) { others.push(alias) }
}

// Returns what an alias makes of a text in this source, if it's a spelling of one.
pub fn Spellings.aliased(self, kind: Kind, source: Size, text: Str) -> Text? {
  if @aliases.is_empty() { return none }

  // No spelling is a bad number or date.
  value = try (values.read_value(kind, text) catch _ { none })
  (try @aliases.get(value.key)).first_where(alias => alias.scope.covers(source))?.value
}

// Returns the characters as they're compared. Each stays one character, and so keeps its position.
fn folded(kind: Kind, placed: [Placed]) -> List<Char> {
  placed.map(each => if kind is :exact { each.char } else { unicode.fold_char(each.char) })
}

fn leading_spaces(chars: [Char]) -> Size {
  chars.find_where(char => not char.is_space()) else chars.size
}

pub fn Spellings.add_affix(edit self, kind: Kind, scope: Scope, end: End, text: Str) {
  chars = folded(kind, values.characters(text))
  spaces = if end is :prefix { leading_spaces(chars.reversed()) } else { leading_spaces(chars) }
  label_size = chars.size - spaces
  @affixes.push(Affix { scope, end, chars, label_size })
}

spec fn Affix.fits(self, source: Int, end: End, chars: [Char]) -> Bool {
  if @end != end or not applies(@scope, source) or @chars.size > chars.size { return false }
  edge = if end is :prefix { chars[..@chars.size] } else { chars[chars.size - @chars.size..] }
  every at, wanted in @chars {
    edge[at] == wanted or (wanted == ' ' and edge[at].is_space())
  }
}

// This is the size of the source's longest prefix or suffix that fits, or 0 if none does.
spec fn is_longest_fit(affixes: [Affix], source: Int, end: End, chars: [Char], size: Int) -> Bool {
  (every affix in affixes {
    if affix.fits(source, end, chars) { affix.chars.size <= size }
  })
    and (size == 0
      or any affix in affixes { affix.fits(source, end, chars) and affix.chars.size == size })
}

fn longest_fit(affixes: [Affix], source: Size, end: End, chars: [Char]) -> Size {
  claim is_longest_fit(affixes, source, end, chars, result)

  var longest: Size = 0
  for affix in affixes {
    size = affix.chars.size
    if affix.end != end or not affix.scope.covers(source) or size <= longest { continue }
    if values.fits(affix.chars, end.edge(chars, size)) { longest = size }
  }

  longest
}

// Returns whether the label is at its end of a value, as it has to be for the affix to fit.
fn Affix.has_label_in(self, source: Size, chars: [Char]) -> Bool {
  claim if @fits(source, @end, chars) { result }
  claim every start in 0..=chars.size {
    if @fits(source, :suffix, chars[start..]) { result }
  }

  @scope.covers(source)
    and values.fits(@end.edge(@chars, @label_size), @end.edge(chars, @label_size))
}

// Returns whether a text has labels but no value, given the affixes whose labels fit it. An affix's
// space is missing when there's no value beside it, so `longest_fit` wouldn't find these:
// - one label by itself, as "SN:" is under the prefix "SN: "
// - a prefix's label and then a suffix's, with any space between them or none, as in "SN:(south)"
//
// Such a pair only counts if one of the two affixes has a space. Otherwise nothing is missing, and
// the longest prefix goes first as usual. So under the prefixes "SN" and "SN-" and the suffix "-R",
// the text "SN-R" has the value R.
fn is_only_labels(found: [Affix], chars: [Char]) -> Bool {
  for first in found {
    rest = chars[first.label_size..]
    if rest.is_empty() { return true }
    if first.end is :suffix { continue }
    size = rest.size - leading_spaces(rest)
    for last in found {
      is_spaced = first.has_space() or last.has_space()
      if last.end is :suffix and last.label_size == size and is_spaced { return true }
    }
  }

  false
}

// What to remove from a text: all of it, or this many characters from each end, which may be 0.
type Removal = everything | ends(prefix: Size, suffix: Size)

fn Spellings.removal(self, source: Size, chars: [Char]) -> Removal {
  claim if result is :ends(prefix, suffix) {
    prefix <= chars.size
      and is_longest_fit(@affixes, source, :prefix, chars, prefix)
      and is_longest_fit(@affixes, source, :suffix, chars[prefix..], suffix)
  }

  found = @affixes.filter(affix => affix.has_label_in(source, chars))
  if is_only_labels(found, chars) { return :everything }
  prefix = longest_fit(found, source, :prefix, chars)
  :ends(prefix, longest_fit(found, source, :suffix, chars[prefix..]))
}

// Returns what's left of a text in this source, which may be "", or none if no strip fits it.
pub fn Spellings.stripped(self, kind: Kind, source: Size, text: Str) -> Text? {
  if @affixes.is_empty() { return none }
  cleaned = values.visible(text)
  seen = unicode.trim(cleaned)
  placed = values.characters(seen)
  match @removal(source, folded(kind, placed)) {
    :everything => ""
    :ends(0, 0) => none
    :ends(prefix, suffix) => {
      rest = placed[prefix..placed.size - suffix]
      if rest.is_empty() { "" } else { unicode.trim(seen[rest[0].start..rest[rest.size - 1].end]) }
    }
  }
}
