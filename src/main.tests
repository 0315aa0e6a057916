// Runs the real main on a simulated machine. This file tests the example, the command line and the
// exit codes. The other subjects each have a file in command/, which uses these helpers, and the
// generated tests are in command/generated.tests.
import server/scenarios { CommandResult, run_command, start_command, write_file }

pub const example_rules: [u8] = embed "../example/machines.rules"
pub const north: [u8] = embed "../example/north.csv"
pub const south: [u8] = embed "../example/south.csv"
const expected: [u8] = embed "../example/report.txt"

pub const format_names: List<Text> = Format.all.map(format => format.name)

// Runs a scene on a machine that has the command, and these files.
pub fn with_command(files: [(Str, [u8])], scene: fn()) {
  scenarios.run(main, autostart: false, files: files, scene)
}

fn with_example(scene: fn()) {
  with_command([("rules", example_rules), ("north.csv", north), ("in/south.csv", south)], scene)
}

// Runs the command once, on a machine that has just m.rules and these files, given by name and
// content.
pub fn run_on(rules_text: Str, files: [(Str, Str)], format: Str = "text") -> CommandResult {
  var result = CommandResult {}
  with_command([], () => {
    write_file("m.rules", rules_text)
    for (name, text) in files { write_file(name, text) }
    result = run_command("m.rules {files.map(file => file.0).join(" ")} --format {format}")
  })

  result
}

pub fn refusal(message: Str) -> CommandResult {
  CommandResult { exit_code: 2, stderr: "reconcile: {message}\n" }
}

test "the example, with its files in either order" with scenarios {
  with_example(() => {
    for arguments in ["rules north.csv in/south.csv", "rules in/south.csv north.csv"] {
      expect run_command(arguments) == CommandResult { exit_code: 1, stdout: expected.utf8_lossy() }
    }
  })
}

test "the example as JSON" with scenarios {
  with_example(() => {
    result = run_command("rules north.csv in/south.csv --format json")
    expect result.exit_code == 1
    expect json.decode<Report>(result.stdout).entries[0].records
      == ["north:N-1", "south:101", "south:102"]
  })
}

test "the example as CSV still mentions its columns and conflicts" with scenarios {
  with_example(() => {
    result = run_command("rules north.csv in/south.csv --format csv")
    expect result.exit_code == 1 and result.stdout.lines().size == 8
    expect result.stderr == """
      Sources
        north: 5 records; didn't use "Notes"
        south: 6 records
      11 records became 7 entries. 4 conflicts need a person.

      """
  })
}

test "decisions settle the example's matches" with scenarios {
  with_example(() => {
    answers =
      "together north:N-3, south:104\napart north:N-3, north:N-4\napart north:N-5, south:106"
    write_file("rules", concat([example_rules, answers]))
    expect run_command("rules north.csv in/south.csv").stdout
      .ends_with("11 records became 6 entries. 1 conflict needs a person.\n")
  })
}

test "a choice settles the example's last conflict" with scenarios {
  with_example(() => {
    answers = """
      together north:N-3, south:104
      apart north:N-3, north:N-4
      apart north:N-5, south:106
      choose os "Ubuntu 24.04" for north:N-5
      """
    write_file("rules", concat([example_rules, answers]))
    result = run_command("rules north.csv in/south.csv")
    expect result.exit_code == 0
      and result.stdout.contains(
        "  os        Ubuntu 24.04       south:105\n"
          + "                               over \"Ubuntu 22.04\" of north:N-5, by \"choose\"\n"
      )
  })
}

test "a run without conflicts exits with 0" with scenarios {
  rules_text = "field os\nsource a in \"in/list.txt\""
  expect run_on(rules_text, [("in/list.txt", "os\n")]) == CommandResult {
    stdout: "Sources\n  a: 0 records\n\n0 records became 0 entries. 0 conflicts need a person.\n",
  }
}

test "each source needs exactly one file, and each file one source" with scenarios {
  with_example(() => {
    expect run_command("rules north.csv far-south.csv")
      == refusal("source south needs one file named south.csv, but got 0")
    expect run_command("rules north.csv in/north.csv in/south.csv")
      == refusal("source north needs one file named north.csv, but got 2")
    expect run_command("rules north.csv in/south.csv east.csv")
      == refusal("east.csv has to be the file of one source, but fits 0")
    expect run_command("rules").exit_code == 2
  })
}

test "a mistake in a file is reported with its place, and nothing is printed" with scenarios {
  with_example(() => {
    expect run_command("rules north.csv south.csv") == refusal("south.csv: no such file or folder")
    write_file("south.csv", "id,fqdn,user,serial,kind\n1,a,b,,\n1,c,d,,")
    expect run_command("rules north.csv south.csv")
      == refusal("south.csv:3: line 2 has the same id, south:1")
    write_file("rules", "field os\nsource north: id from \"Asset Tag\"\napart north:N-1, north:N-9")
    expect run_command("rules north.csv") == refusal("rules:3:18: there's no record north:N-9")
    write_file("rules", "field os\nmatch \"a\": same so")
    expect run_command("rules north.csv")
      == refusal("rules:2:17: no field named so is declared above")
  })
}

test "a reader that goes away ends the tool with 141" with scenarios {
  with_example(() => {
    process = start_command("rules north.csv in/south.csv")
    process.close_output()
    expect process.wait_for_exit(1m) == 141
  })
}
