import random
import ./decisions
import ./parser
import ./records { Coverage, Record }
import ./report { Report }
import ./rules { Rules }
import ./worlds { World }

// Does what main does before it merges: parses the rules, reads a CSV text for each of their
// sources, and marks their decisions.
pub fn load(rules_text: Str, texts: [Str]) -> (Rules, List<Record>, List<Coverage>) {
  parsed = parser.parse(rules_text)
  var all = List<Record>(), coverage = List<Coverage>()
  for source in 0..parsed.sources.size {
    coverage.push(records.add_source(edit all, parsed, source, texts[source]))
  }

  decisions.mark(edit all, parsed, coverage)
  (parsed, all, coverage)
}

pub fn load_world(world: World) -> (Rules, List<Record>, List<Coverage>) {
  files = List.filled_by(world.sources.size, source => world.file_text(source))
  load(world.rules_text(), files.map(file => file[..]))
}

const sample_rules = """
  field serial
  field host
  field os
  source a
  source b
  match "serial": same serial
  match "host": same host
  veto "two serials": different serial
  keep host: from b
  """

// Reports on two sources, given their rows of serial, host and os.
pub fn report_for(a: Str, b: Str) -> Report {
  (parsed, all, coverage) = load(sample_rules, ["serial,host,os\n{a}", "serial,host,os\n{b}"])
  report.build(parsed, all, coverage)
}

// NUL, a soft hyphen, a zero-width space, a direction mark, a filler that's a letter, and a tag.
const marks: List<Text> = ["\u{0}", "\u{ad}", "\u{200b}", "\u{202e}", "\u{3164}", "\u{e0041}"]

// Puts an invisible character in about half of the places where one can go.
pub fn marked(edit rng: random.Rng, text: Str) -> Text {
  var result = ""
  for part in text.char_list().map(char => "{char}") + [""] {
    while rng.below(2) == 0 { result.add(marks[rng.below(marks.size)]) }
    result.add(part)
  }

  result
}

pub fn unmarked(text: Str) -> Text {
  text.char_list().map(char => "{char}").filter(char => not marks.has(char)).join("")
}
