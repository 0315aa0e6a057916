import ./cells { read_cell }
import ./helpers

const declarations = "field os\nfield seen: date\nfield size: number\nsource a\nsource b\n"

const os = rules.first_declared_field

fn load(keep: Str, a: Str, b: Str) -> (Rules, List<Record>) {
  (parsed, all, _) = helpers.load(declarations + keep, ["os,seen,size\n{a}", "os,seen,size\n{b}"])
  (parsed, all)
}

fn describe(verdict: Verdict, parsed: Rules, all: [Record]) -> Text {
  parts = verdict.kept.map(each => "{each.value.text} {all[each.record].name}")
    + verdict.disputed.map(each => "{each.value.text}?")
    + verdict.overruled.map(each => "not {each.candidate.value.text} ({each.reason.text(parsed)})")
  parts.join(", ")
}

// Puts all of the rows of both sources in one entry, and describes the verdict of its os.
fn outcome(keep: Str, a: Str, b: Str) -> Text {
  (parsed, all) = load(keep, a, b)
  describe(
    apply_preferences(parsed.fields[os], os, all, List<Size>.filled_by(all.size, at => at)),
    parsed,
    all,
  )
}

// The same, if a person chose this value.
fn chosen_outcome(text: Str, a: Str, b: Str) -> Text? {
  (parsed, all) = load("", a, b)
  chosen = read_cell(parsed.fields[os], text)[0]
  describe(try apply_choice(chosen, os, all, List<Size>.filled_by(all.size, at => at)), parsed, all)
}

test "values that agree need no rule, and ones that don't are disputed" {
  expect outcome("", "Linux,,", "linux,,") == "Linux a:2"
  expect outcome("", "Linux,,", "BSD,,\nbsd,,") == "Linux?, BSD?"
  expect outcome("", ",,1", ",,2") == ""
}

test "a trusted source wins, unless it has a gap or disagrees with itself" {
  expect outcome("keep os: from b", "Linux,,", "BSD,,") == "BSD b:2, not Linux (from b)"
  expect outcome("keep os: from b", "Linux,,", "LINUX,,") == "LINUX b:2"
  expect outcome("keep os: from b", "Linux,,", ",,1") == "Linux a:2"
  expect outcome("keep os: from b", "Linux,,", "BSD,,\nDOS,,") == "BSD?, DOS?, not Linux (from b)"
}

test "a date or a number can decide, and a record without one loses" {
  a = "Linux,2026-01-01,9\nDOS,,"
  b = "BSD,9999-01-01,-9223372036854775808"
  expect outcome(each("keep os: latest seen", "keep os: lowest size"), a, b).starts_with("BSD b:2,")
  expect outcome(each("keep os: earliest seen", "keep os: highest size"), a, b)
    .starts_with("Linux a:2,")
  expect outcome("keep os: highest size", "DOS,,", b).starts_with("BSD b:2,")
}

test "a newer record with a gap doesn't erase a value" {
  expect outcome("keep os: latest seen", "Linux,2020-01-01,", ",2026-01-01,") == "Linux a:2"
}

test "a tie goes to the next preference, or else to a person" {
  a = "Linux,2026-01-01,"
  b = "BSD,2026-01-01,\nDOS,2025-01-01,"
  expect outcome("keep os: latest seen", a, b) == "Linux?, BSD?, not DOS (latest seen)"
  expect outcome("keep os: latest seen, from b", a, b)
    == "BSD b:2, not Linux (from b), not DOS (latest seen)"
}

test "longest, commonest and all" {
  a = "Linux,,"
  b = "BSD,,\nbsd,,"
  expect outcome("keep os: longest", a, b) == "Linux a:2, not bsd (longest)"
  expect outcome("keep os: commonest", a, b) == "BSD b:2, not Linux (commonest)"
  expect outcome("keep os: all", a, b) == "Linux a:2, BSD b:2"
}

test "longest doesn't count invisible characters, or the spaces that they hide at either end" {
  padded = each("Debian\u{200b}\u{200b}\u{2060}\u{200b}", "Debian    \u{200b}")
  expect outcome("keep os: longest", "Debian 12,,", "{padded},,")
    == "Debian 12 a:2, not {padded} (longest)"
}

test "a chosen value is kept as the first record has it, and each other value loses once" {
  expect chosen_outcome("LINUX", "DOS,,\nLinux,,", "linux,,\nBSD,,\nbsd,,")
    == "Linux a:3, not DOS (choose), not bsd (choose)"
  expect chosen_outcome("linux", ",,1", "Linux,,") == "Linux b:2"
}

test "a value that no record has can't be kept" {
  expect chosen_outcome("Linux", each("DOS,,", ",,1"), ",,2") is none
}
