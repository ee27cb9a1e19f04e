// What builds and adds save. at_once.tests has their turns, and refused.tests their refusals.
import server/scenarios {
  CommandResult, check_all_or_nothing, read_file_bytes, run_command, write_file,
}
import /src/main { on_machine, refusal, with_tool }
import /src/samples { thread }
import ./letters { april, late, march, may }
import ./refused { no_mail }

test "the depth is chosen, and checked" with scenarios {
  with_tool(() => {
    expect run_command("build mbox -o club --depth 0").stdout.contains(" and 0 references\n")
    expect run_command("show club").stdout == thread.join("")
    expect run_command("build mbox -o club --depth 256").exit_code == 2
    expect run_command("build mbox -o club --depth -1").exit_code == 2
  })
}

const line_printer = """
  message 1, byte 136 · 4 Mar 1997 · Ann · Printing
  │  The [line printer] in the basement jams on every second page.
  └─ message 2, byte 142 · 5 Mar 1997 · Bob
     └─ message 3, byte 141 · 1 Apr 1997 · Cy

  message 4, byte 131 · 2 Apr 1997 · Di · Wanted
     One [line printer], any age.


  """

test "each month's mail is added, and its quotations hang under the old mail" with scenarios {
  on_machine(() => {
    expect run_command("build - -o club", input: march).exit_code == 0
    write_file("april.mbox", april)
    expect run_command("add club april.mbox").exit_code == 0
    expect run_command("search club 'line printer'")
      == CommandResult { stdout: "{line_printer}4 occurrences: 2 originals and 2 repeats\n" }

    write_file("late.mbox", late)
    expect run_command("add club - late.mbox", input: may).exit_code == 0
    expect run_command("search club 'line printer' --loose") == CommandResult {
      stdout: "{line_printer}message 5, byte 134 · 1 May 1997 · Ed · Free\n"
        + "   Take our [Line Printer] away, please.\n\n5 occurrences: 3 originals and 2 repeats\n",
    }

    expect run_command("show club") == CommandResult { stdout: march + april + may + late }
  })
}

// Several of these would be cut differently if they were joined to their neighbors.
table Input  | text: Str {
  thread     | thread.join("")
  march      | march
  april      | april
  note       | "Subject: hi\n\nhello"
  unfinished | "{may}no last newline"
  overrun    | "From a@club Tue Mar  4 09:00:00 1997\nContent-Length: {late.size}\n\n"
  late       | late
  marked     | "\u{feff}{april}"
  only_mark  | "\u{feff}"
  padded     | "\n{march}"
  empty      | ""
}

test "adds give the very archive and summary that one build would" (
  first: Input,
  adds: List<(Input, Input)>,
  depth: u8,
) with scenarios {
  on_machine(() => {
    for input in Input.all { write_file(input.name, input.text) }
    var names = "{first.name} march"
    options = "--depth {[0, 1, 2, 16, 255][depth % 5]}"
    expect run_command("build {names} -o club {options}").exit_code == 0
    for (a, b) in adds.first_items(4) {
      added = run_command("add club {a.name} {b.name}")
      names.add(" {a.name} {b.name}")
      built = run_command("build {names} -o whole {options}")
      expect built.exit_code == 0
      expect added == if a is :empty and b is :empty { refusal(no_mail) } else { built }
      expect read_file_bytes("club") == read_file_bytes("whole")
    }
  })
}

test "a mailbox that's added twice is there twice" with scenarios {
  with_tool(() => {
    expect run_command("add club mbox mbox").stdout.starts_with("15 messages")
    expect run_command("show club 6 15").stdout == thread[0] + thread[4]
  })
}

test "whatever fails, the archive is the old one or the new one" with scenarios {
  command = each("build note -o club", "add club note")
  with_tool(() => check_all_or_nothing(command, reads: ["show club"]))
}
