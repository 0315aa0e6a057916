// Writes the report for a person to read.
import printf
import unicode
import ./report { Conflict, Entry, Fact, Field, Match, Report, Side, Source, Veto, Witness }
import ./values { written_note }

type Page { text: Text = "" }

// Cells are other people's text, which mustn't be able to add a line or control the terminal.
fn Page.line(edit self, depth: Size, line: Str) {
  @text.add("  ".repeat(depth))
  @text.add(printf.replace_control_chars(line))
  @text.push('\n')
}

fn Page.heading(edit self, heading: Str) {
  @text.push('\n')
  @line(0, heading)
}

fn source_text(source: Source) -> Text {
  var text = "{source.name}: {source.records.with_noun("record", "records")}"
  if not source.missing_fields.is_empty() {
    text.add("; no column for {source.missing_fields.join(", ")}")
  }

  if not source.unused_columns.is_empty() {
    text.add("; didn't use {quoted(source.unused_columns)}")
  }

  text
}

fn quoted(texts: [Text]) -> Text { texts.map(text => "\"{text}\"").join(", ") }

fn witness_text(witness: Witness) -> Text {
  var text = "{witness.record} has "
  for at, value in witness.values {
    if at > 0 { text.add(", ") }
    text.add("\"{value}\"")
    if witness.written is some(written) and written[at] != value {
      text.add(written_note(written[at]))
    }
  }

  if witness.values.is_empty() { text.add("none") }
  text
}

fn side_text(side: Side) -> Text {
  if side.size == 1 { side.record } else { "{side.record} (with {side.size - 1} more)" }
}

fn Page.evidence(edit self, depth: Size, evidence: [Fact]) {
  for fact in evidence {
    @line(depth, "{fact.test}: {witness_text(fact.left)} and {witness_text(fact.right)}")
  }
}

fn Page.found(edit self, prefix: Str, found: Match) {
  @line(1, "{prefix}match \"{found.rule}\": {side_text(found.left)} + {side_text(found.right)}")
  @evidence(2, found.evidence)
}

fn Page.veto(edit self, veto: Veto) {
  @line(1, "veto \"{veto.rule}\"")
  @evidence(2, veto.evidence)
}

// Only the first of a field's rows has its name.
fn field_rows(field: Field) -> List<List<Text>> {
  var rows = List<List<Text>>()
  for each in field.kept {
    rows.push(["", each.value, each.record + written_note(each.written)])
  }

  if not field.disputed.is_empty() { rows.push(["", "?", "disputed"]) }
  for each in field.overruled {
    note = written_note(each.written)
    rows.push(["", "", "over \"{each.value}\"{note} of {each.record}, by \"{each.by}\""])
  }

  rows[0][0] = field.name
  rows
}

fn Page.entry(edit self, entry: Entry) {
  @heading("Entry {entry.number}: {entry.records.join(", ")}")
  for line in unicode.format_table(entry.fields.flat_map(field_rows), []).lines() { @line(1, line) }
  for step in entry.history { @found("round {step.round}, ", step.found) }
}

fn list_text(numbers: [Int]) -> Text {
  texts = numbers.map(number => "{number}")
  "{texts[..texts.size - 1].join(", ")} and {texts[texts.size - 1]}"
}

fn Page.conflict(edit self, number: Int, conflict: Conflict) {
  match conflict {
    :blocked(refusal) | :ambiguous(refusal) => {
      problem = if conflict is :blocked(_) {
        "match, but a veto keeps them apart"
      } else {
        "are linked by matches, but can't all be one"
      }

      @heading("Conflict {number}: entries {list_text(refusal.entries)} {problem}")
      for found in refusal.matches { @found("", found) }
      @veto(refusal.veto)
    }
    :disputed(dispute) => {
      @heading("Conflict {number}: no rule decides the {dispute.field} of entry {dispute.entry}")
      for each in dispute.values {
        @line(1, "{each.record} has \"{each.value}\"{written_note(each.written)}")
      }
    }
  }
}

fn summary(whole: Report) -> Text {
  records = whole.sources.sum(source => source.records).with_noun("record", "records")
  entries = whole.entries.size.with_noun("entry", "entries")
  conflicts = whole.conflicts.size.with_noun("conflict needs", "conflicts need")
  "{records} became {entries}. {conflicts} a person."
}

fn Page.sources(edit self, sources: [Source]) {
  @line(0, "Sources")
  for source in sources { @line(1, source_text(source)) }
}

// Returns just the start and the end of the report, without a final line break.
pub fn overview(whole: Report) -> Text {
  var page = Page {}
  page.sources(whole.sources)
  page.text + summary(whole)
}

pub fn write(whole: Report) -> Text {
  var page = Page {}
  page.sources(whole.sources)
  for entry in whole.entries { page.entry(entry) }
  for at, conflict in whole.conflicts { page.conflict(at + 1, conflict) }
  page.heading(summary(whole))
  page.text
}
