// Commands that run at the same time as each other, or as another program.
import sim
import tasks
import server/scenarios {
  CommandResult, check_concurrent, read_file, read_file_bytes, run_command, write_file,
}
import /src/archive { Archive }
import /src/main { on_machine, refusal, with_tool }
import /src/originals { Plan }
import /src/pages { Pages }
import /src/samples { thread }
import ./letters { late }
import ./searching { min_shared_work }

table Concurrent | arguments: Str {
  build_one      | "build note -o club"
  build_both     | "build mbox note -o club"
  add_note       | "add club note"
  add_mbox       | "add club mbox"
  add_both       | "add club mbox note"
  show           | "show club"
  search         | "search club hello"
}

// So neither is refused, no add undoes a build, and a reader gets the old archive or the new one.
test "two commands at once act as if one ran after the other" with scenarios {
  (first, second) = (each(Concurrent.all), each(Concurrent.all))
  with_tool(() => check_concurrent(first.arguments, second.arguments))
}

const quoted = "this is about the old tape drive"

// In each line, "drive:" runs from a reference into fresh text. The archive's layout is the same
// for any name of three letters, so its checksums wouldn't tell one from another.
fn mail_with_many_joints(name: Str) -> Text {
  lines = List.filled_by(min_shared_work, i => "{quoted}:{i}\n")
  "From: {name}\n\n{lines.join("")}"
}

test "a search on all cores keeps to the archive that it opened, if a build replaces it"
    with scenarios {
  options = each("", " --loose")
  on_machine(() => {
    write_file("first", "{quoted}.")
    for name in ["Ann", "Bob"] { write_file(name, mail_with_many_joints(name)) }
    expect run_command("build first Ann -o club --depth 1").exit_code == 0
    archive = Archive.open(Pages.in_memory(read_file_bytes("club") else panic("it was just built")))
    expect Plan.new(archive, copy "drive:".bytes).work() >= min_shared_work
    check_concurrent("search club drive:{options}", "build first Bob -o club --depth 1")
  })
}

const notes: List<Text> = ["Subject: a\n", "Subject: b\n", "Subject: c\n"]

fn add_notes_at_once() -> List<CommandResult> {
  tasks.map(notes, note => run_command("add club -", input: note))
}

// An add that fails may still have saved its note, if the disk failed after the rename.
fn expect_notes_are_kept(answers: [CommandResult]) {
  shown = run_command("show club").stdout
  expect shown.starts_with(thread.join(""))
  for i, answer in answers {
    expect Int(answer.exit_code == 0) <= shown.count(notes[i]) <= 1
    expect not answer.stderr.contains("changed meanwhile")
  }
}

test "several adds at once all succeed" with scenarios {
  with_tool(() => {
    answers = add_notes_at_once()
    expect answers.all(answer => answer.exit_code == 0)
    expect_notes_are_kept(answers)
  })
}

test "in any order and whatever fails, none loses another's mail" with scenarios {
  with_tool(() => expect_notes_are_kept(simulate(() => add_notes_at_once())))
}

// What `show` would print after these commands, each of which builds from its note or adds it.
fn mail_after(take mail: Text?, order: [Int], builds: [Bool]) -> Text? {
  for i in order {
    mail = if builds[i] { copy notes[i] } else { (try mail) + notes[i] }
  }

  mail
}

test "builds and adds at once leave what some order of the successful ones would" with scenarios {
  (builds, is_new) = ([true, each(true, false), false], each(true, false))
  with_tool(() => {
    (name, before) = if is_new { ("new", none) } else { ("club", some(thread.join(""))) }
    sim.set_max_delay(4s)
    answers = simulate(only: [], () => tasks.map([0, 1, 2], i => {
      run_command(if builds[i] { "build - -o {name}" } else { "add {name} -" }, input: notes[i])
    }))

    shown = run_command("show {name}").stdout
    orders = [[0, 1, 2], [0, 2, 1], [1, 0, 2], [1, 2, 0], [2, 0, 1], [2, 1, 0]]
    expect orders.any(order => {
      mail_after(before, order.filter(i => answers[i].exit_code == 0), builds) == shown
    })

    // Only an add to an archive that wasn't there at first may be refused.
    for i, answer in answers { expect answer.exit_code == 0 or (is_new and not builds[i]) }
  })
}

// Runs `command` again and again, and pauses it before each of its file operations in turn, while
// `intrude` runs. There must be fewer than `limit` of those. Each run has a new name for its
// archive, which all four functions are given.
fn with_each_pause(
  limit: Int,
  prepare: fn(Str),
  command: concurrent fn(Str) -> CommandResult,
  intrude: concurrent fn(Str),
  check: fn(Str, CommandResult),
) {
  for operation in 1..=limit {
    name = "club{operation}"
    prepare(name)
    (answer, intrusion) =
      sim.pause_at_file_operation(operation, 1m, () => command(name), _ => intrude(name))
    if operation == limit { expect intrusion is none }  // So no operation was left out.
    if intrusion is not none { check(name, answer) }
  }
}

test "mail that arrives at the archive's name is kept, until just before the rename"
    with scenarios {
  has_archive = each(true, false)
  with_tool(() => {
    archive = read_file_bytes("club") else panic("it was just built")
    var losses = 0
    with_each_pause(
      40,
      prepare: name => if has_archive { write_file(name, archive) },
      command: name => run_command("build mbox -o {name}"),
      intrude: name => write_file(name, "mail"),
      check: (name, answer) => {
        if answer.exit_code != 0 {
          expect answer == refusal("{name} isn't an archive, so it won't be replaced")
        }

        if read_file(name) != "mail" { losses += 1 }
      },
    )

    // A save ends with a sync and a rename, and the build can't look between those.
    expect losses <= 2
  })
}

test "an add keeps what takes its archive's place, until just before the rename" with scenarios {
  by_build = each(true, false)
  with_tool(() => {
    var losses = 0, refusals = 0
    with_each_pause(
      80,
      prepare: name => { expect run_command("build mbox -o {name}").exit_code == 0 },
      command: name => run_command("add {name} -", input: late),
      intrude: name => if by_build {
        expect run_command("build note -o {name}").exit_code == 0
      } else {
        write_file(name, "Subject: hi\n\nhello")
      },
      check: (name, answer) => {
        kept = if by_build { run_command("show {name}").stdout } else { read_file(name) else "" }
        if answer.exit_code != 0 {
          expect answer.exit_code == 2 and kept == "Subject: hi\n\nhello"
        }

        if answer == refusal("{name} has changed meanwhile, so no mail was added") { refusals += 1 }
        if not kept.starts_with("Subject: hi") { losses += 1 }
      },
    )

    // Only a program that takes no turn can get in between an add's last look and its rename.
    expect if by_build { losses == 0 and refusals == 0 } else { losses <= 2 and refusals > 0 }
  })
}
