// Runs the command on generated rules and files. worlds.tests makes them, audit.tests checks the
// JSON against model.tests, and formats.tests checks the text and the CSV against the JSON.
import json
import random
import tasks
import server/scenarios { run_command, write_file }
import ../audit
import ../formats
import ../helpers
import ../main { example_rules, format_names, north, south, with_command }
import ../model
import ../report { Report }
import ../text_output
import ../worlds { World, for_worlds, shuffled_range }

// Writes a world's files, and returns the arguments that name them.
fn write_world(world: World, edit rng: random.Rng) -> Text {
  write_file("rules", world.rules_text())
  var command = "rules"
  for source in shuffled_range(edit rng, 0, world.sources.size) {
    file = "{world.sources[source].name}.csv"
    write_file(file, world.file_text(source))
    command.add(" {file}")
  }

  command
}

// Checks all three formats against the world, and returns the report.
fn audited_report(world: World, command: Str) -> Report {
  result = run_command("{command} --format json")
  expect result.stderr == ""
  whole = json.decode<Report>(result.stdout)
  audit.check(world, whole)
  expect result.exit_code == min(whole.conflicts.size, 1)

  as_csv = run_command("{command} --format csv")
  as_text = run_command(command)
  formats.check_csv(whole, as_csv.stdout)
  formats.check_text(whole, as_text.stdout)
  expect as_csv.exit_code == result.exit_code and as_text.exit_code == result.exit_code
  whole
}

test "the command's report is true of generated rules and files" (seed: u64) with scenarios {
  with_command([], () => {
    for_worlds(seed, (world, rng) => { _ = audited_report(world, write_world(world, edit rng)) })
  })
}

// Leaves out each field that a choice is about, and any dispute over it.
fn apart_from_choices(world: World, take whole: Report) -> Report {
  for choice in world.choices {
    name = world.fields[choice.field].name
    edit entry = whole.entries.first_where(entry => entry.records.has(world.name(choice.row)))
      else panic("each record has an entry")
    entry.fields.retain(field => field.name != name)
    number = entry.number
    whole.conflicts.retain(
      conflict => not (conflict is :disputed(each) and each.entry == number and each.field == name)
    )
  }

  whole
}

test "choices are followed and change nothing else, or one is refused" (seed: u64) with scenarios {
  with_command([], () => {
    for_worlds(seed, (plain, rng) => {
      choices = worlds.random_choices(edit rng, plain, model.expected_entries(plain))
      world = World { ..plain, choices }
      command = write_world(world, edit rng)
      mistakes = model.mistaken_choices(world)
      if not mistakes.is_empty() {
        result = run_command("{command} --format {format_names[rng.below(3)]}")
        expect result.exit_code == 2 and result.stdout == ""
        ["reconcile", " rules", line, _, message, ..] =
          result.stderr.split(':').list() else panic("it gives a place in the rules")
        earlier = message.strip_prefix(" line ")?.cut(' ').0.to_int()
        expect mistakes.has(model.Mistake {
          line: line.to_int() else panic("it's a line"),
          earlier,
        })

        return
      }

      whole = audited_report(world, command)

      // As comments, the choices leave the other decisions on their lines.
      write_file("rules", world.rules_text().replace("\nchoose ", "\n# choose "))
      without = json.decode<Report>(run_command("{command} --format json").stdout)
      expect apart_from_choices(world, whole) == apart_from_choices(world, without)
    })
  })
}

test "the inventory is the same if the replacements are made by hand" (seed: u64) with scenarios {
  with_command([], () => {
    for_worlds(seed, (world, rng) => {
      result = run_command("{write_world(world, edit rng)} --format csv")
      expect result.exit_code < 2
      expect result == run_command("{write_world(world.cleaned_by_hand(), edit rng)} --format csv")
    })
  })
}

// The tests above run these worlds as they are. This one takes each `absent` away in turn.
test "a run stops just when a veto lacks a column that isn't absent" (seed: u64) with scenarios {
  with_command([], () => {
    for_worlds(seed, (world, rng) => {
      for number, source in world.sources {
        for field in source.absent {
          var unsaid = copy world
          unsaid.sources[number].absent.retain(each => each != field)
          format = "--format {format_names[rng.below(3)]}"
          result = run_command("{write_world(unsaid, edit rng)} {format}")
          vetoes = world.vetoes.filter(veto => worlds.is_tested([veto], field))
          if vetoes.is_empty() {
            expect result == run_command("{write_world(world, edit rng)} {format}")
            continue
          }

          name = world.fields[field].name
          expect result.exit_code == 2 and result.stdout == ""
          expect vetoes.any(veto => result.stderr.contains("\"{veto.name}\""))
          for part in ["{source.name}.csv:", "{name} from", "{name} absent"] {
            expect result.stderr.contains(part)
          }
        }
      }
    })
  })
}

// Changes one byte of the example, or cuts a file short there.
test "damaged input doesn't crash or hang the program" (file: u8, position: u16, new_byte: u8?) {
  var files = [copy example_rules, copy north, copy south]
  edit damaged = files[Int(file) % 3]
  index = Int(position) % damaged.size
  if new_byte is some(byte) { damaged[index] = byte } else { damaged.truncate(index) }
  _ = tasks.isolated(limits: tasks.Limits { cpu: :total(1s), memory: 1 << 28 }, () => {
    texts = files.map(bytes => bytes.utf8_lossy())
    (parsed, all, coverage) = helpers.load(texts[0], [texts[1], texts[2]]) catch _ { return 0 }
    text_output.write(report.build(parsed, all, coverage)).size
  })
}
