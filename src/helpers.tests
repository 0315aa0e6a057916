import ./parser
import ./records { Record }
import ./rules { Rules }

// Parses rules, and reads a CSV text for each of their sources.
pub fn load(rules_text: Str, texts: [Str]) -> (Rules, List<Record>) {
  parsed = parser.parse(rules_text)
  var all = List<Record>()
  for source, text in texts { _ = records.add_source(edit all, parsed, source, text) }
  (parsed, all)
}
