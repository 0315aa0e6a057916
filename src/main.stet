// reconcile RULES CSV...
//
// Reads the rules and each source's file, and prints the combined inventory.
import cli
import io
import json
import system
import ./csv_output
import ./decisions
import ./parser
import ./records { Coverage, Record }
import ./report { Report }
import ./rules { Rules, Source }
import ./text_output
import ./tokens { RuleError }

type Format = text | json | csv
type Files = List<cli.File> where it.size > 0

// Merges the records that describe the same thing. Exits with 1 if a conflict needs a person, and
// with 2 if the rules or the files can't be used.
data Options {
  rules: cli.File,         // the fields, sources, matches, vetoes and keep rules
  files: Files,            // one file for each source, in any order
  format: Format = :text,  // how to print the result
}

Options is cli.Cli { rules as "RULES", files as "CSV", format as "--format" }

// Why a run can't go on, as a message for the user.
data Failure { message: Text }

fn read_file(file: cli.File) -> Text {
  io.read_text(file.path()) catch e { fail Failure { message: "{e.unquoted()}" } }
}

fn mistake_in(file: cli.File, error: RuleError) -> Failure {
  Failure { message: "{file.text()}:{error.at.line}:{error.at.column}: {error.message}" }
}

fn is_file_of(source: Source, file: cli.File) -> Bool {
  "/{file.text()}".ends_with("/{source.file}")
}

// Files are paired with sources by name. If it went by position, swapping two arguments would
// quietly swap which one is trusted.
fn check_pairing(sources: [Source], files: [cli.File]) {
  for source in sources {
    count = files.count(file => is_file_of(source, file))
    if count != 1 {
      fail Failure {
        message: "source {source.name} needs one file named {source.file}, but got {count}",
      }
    }
  }

  for file in files {
    count = sources.count(source => is_file_of(source, file))
    if count != 1 {
      fail Failure { message: "{file.text()} has to be the file of one source, but fits {count}" }
    }
  }
}

fn reconcile(rules_file: cli.File, files: [cli.File]) -> Report {
  rules_text = read_file(rules_file)
  parsed = parser.parse(rules_text) catch e { fail mistake_in(rules_file, e) }
  check_pairing(parsed.sources, files)

  var all = List<Record>(), coverage = List<Coverage>()
  for number, source in parsed.sources {
    file = files.first_where(file => is_file_of(source, file)) else panic("the pairing was checked")
    text = read_file(file)
    coverage.push(records.add_source(edit all, parsed, number, text) catch e {
      fail Failure { message: "{file.text()}:{e.line}: {e.message}" }
    })
  }

  decisions.mark(edit all, parsed, coverage) catch e { fail mistake_in(rules_file, e) }
  report.build(parsed, all, coverage) catch e { fail mistake_in(rules_file, e) }
}

fn render(whole: Report, format: Format) -> Text {
  match format {
    :text => text_output.write(whole)
    :csv => csv_output.write(whole)
    :json => json.encode(whole) + "\n"
  }
}

// Prints the message on standard error, with any control characters escaped, and returns the code.
fn report_error(exit_code: u8, message: Str) -> u8 {
  io.report(exit_code, "reconcile: {system.unquoted_line(message)}")
}

fn main() -> u8 {
  options = cli.read<Options>("reconcile") catch e { return cli.report(e) }
  whole = reconcile(options.rules, options.files) catch e { return report_error(2, e.message) }
  io.with_stdout(add => add(render(whole, options.format))) catch e {
    return report_error(3, "the output is incomplete: {e.text()}")
  }

  // A table has no place for conflicts or missing columns, which mustn't go unnoticed.
  if options.format is :csv { io.print_error(text_output.overview(whole)) }
  if whole.conflicts.is_empty() { 0 } else { 1 }
}
