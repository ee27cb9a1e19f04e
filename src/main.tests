// These tests run the real main on a simulated machine.
import server/scenarios {
  CommandResult, check_all_or_nothing, read_file_bytes, run_command, write_file,
}
import ./commands/letters { april, bad_news, late, march, may, odd_list, posted, reel }
import ./commands/refused { no_mail }
import ./samples { thread }

// Runs a test's commands on a machine that has no files yet.
pub fn on_machine(scene: fn()) { scenarios.run(main, autostart: false, scene) }

// The same on one that has a `note`, the thread in `mbox`, and its archive in `club`.
pub fn with_tool(scene: fn()) {
  on_machine(() => {
    write_file("mbox", thread.join(""))
    write_file("note", "Subject: hi\n\nhello")
    expect run_command("build mbox -o club").exit_code == 0
    scene()
  })
}

pub fn refusal(message: Str) -> CommandResult {
  CommandResult { exit_code: 2, stderr: "quotes: {message}\n" }
}

// What a search prints if it finds one occurrence.
pub fn only_original(heading: Str, excerpt: Str) -> CommandResult {
  CommandResult { stdout: "{heading}\n   {excerpt}\n\n1 occurrence: 1 original and 0 repeats\n" }
}

pub fn with_odd_list(scene: fn()) {
  on_machine(() => {
    write_file("list.mbox", odd_list)
    expect run_command("build list.mbox -o club --depth 1").exit_code == 0
    scene()
  })
}

test "messages read back byte for byte" with scenarios {
  with_tool(() => {
    expect run_command("show club") == CommandResult { stdout: thread.join("") }
    expect run_command("show club 5 2") == CommandResult { stdout: thread[4] + thread[1] }
    expect run_command("show club 1 6") == refusal("there's no message 6: the archive has 5")
    expect run_command("show club 0") == refusal("there's no message 0: the archive has 5")
  })
}

test "files are numbered on in the order given, and may be empty" with scenarios {
  with_tool(() => {
    write_file("empty", "")
    expect run_command("build note empty mbox -o club").stdout.starts_with("6 messages")
    expect run_command("show club 1 2").stdout == "Subject: hi\n\nhello{thread[0]}"
  })
}

test "the first message keeps its label if the mbox begins with an empty line" with scenarios {
  with_tool(() => {
    write_file("padded", "\n{thread[0]}")
    expect run_command("build padded -o club").exit_code == 0
    expect run_command("search club tape").stdout.lines()[0]
      == "message 1, byte 122 · 4 Mar 1997 · Ann · Backups"
  })
}

const list: List<Text> = [
  posted("Ann", "Tue", 4, "Mar", "Backups", bad_news),
  posted("Ed", "Sat", 8, "Mar", "For sale", "One tape drive, hungry."),
]

const wanted = "From: Flo <flo@club.example>\nDate: Sun, 9 Mar 1997 10:30:00 +0000\n"
  + "Subject: Wanted\n\nAny tape drive will do.\n"

const marked_tape_drive = """
  message 1, byte 148 · 4 Mar 1997 · Ann · Backups
     Bad news: the [tape drive] eats every third backup.

  message 2, byte 133 · 8 Mar 1997 · Ed · For sale
     One [tape drive], hungry.

  message 3, byte 90 · 9 Mar 1997 · Flo · Wanted
     Any [tape drive] will do.

  3 occurrences: 3 originals and 0 repeats

  """

test "a byte-order mark is kept, and hides no message or author" with scenarios {
  with_tool(() => {
    mark = "\u{feff}"
    write_file("list.mbox", mark + list.join(""))
    expect run_command("build list.mbox - -o club", input: mark + wanted).exit_code == 0
    expect run_command("search club 'tape drive'") == CommandResult { stdout: marked_tape_drive }
    expect run_command("show club 3 1") == CommandResult { stdout: mark + wanted + mark + list[0] }
    expect run_command("search club '{mark}From' --count")
      == CommandResult { stdout: "2 occurrences: 2 originals and 0 repeats\n" }
  })
}

test "the depth is chosen, and checked" with scenarios {
  with_tool(() => {
    expect run_command("build mbox -o club --depth 0").stdout.contains(" and 0 references\n")
    expect run_command("show club").stdout == thread.join("")
    expect run_command("build mbox -o club --depth 256").exit_code == 2
    expect run_command("build mbox -o club --depth -1").exit_code == 2
  })
}

test "whatever fails, the archive is the old one or the new one" with scenarios {
  command = each("build note -o club", "add club note")
  with_tool(() => check_all_or_nothing(command, reads: ["show club"]))
}

const line_printer = """
  message 1, byte 136 · 4 Mar 1997 · Ann · Printing
  │  The [line printer] in the basement jams on every second page.
  └─ message 2, byte 142 · 5 Mar 1997 · Bob
     └─ message 3, byte 141 · 1 Apr 1997 · Cy

  message 4, byte 131 · 2 Apr 1997 · Di · Wanted
     One [line printer], any age.


  """

test "each month's mail is added, and its quotations hang under the old mail" with scenarios {
  on_machine(() => {
    expect run_command("build - -o club", input: march).exit_code == 0
    write_file("april.mbox", april)
    expect run_command("add club april.mbox").exit_code == 0
    expect run_command("search club 'line printer'")
      == CommandResult { stdout: "{line_printer}4 occurrences: 2 originals and 2 repeats\n" }

    write_file("late.mbox", late)
    expect run_command("add club - late.mbox", input: may).exit_code == 0
    expect run_command("search club 'line printer' --loose") == CommandResult {
      stdout: "{line_printer}message 5, byte 134 · 1 May 1997 · Ed · Free\n"
        + "   Take our [Line Printer] away, please.\n\n5 occurrences: 3 originals and 2 repeats\n",
    }

    expect run_command("show club") == CommandResult { stdout: march + april + may + late }
  })
}

// Several of these would be cut differently if they were joined to their neighbors.
table Input  | text: Str {
  thread     | thread.join("")
  march      | march
  april      | april
  note       | "Subject: hi\n\nhello"
  unfinished | "{may}no last newline"
  overrun    | "From a@club Tue Mar  4 09:00:00 1997\nContent-Length: {late.size}\n\n"
  late       | late
  marked     | "\u{feff}{april}"
  only_mark  | "\u{feff}"
  padded     | "\n{march}"
  empty      | ""
}

test "adds give the very archive and summary that one build would" (
  first: Input,
  adds: List<(Input, Input)>,
  depth: u8,
) with scenarios {
  on_machine(() => {
    for input in Input.all { write_file(input.name, input.text) }
    var names = "{first.name} march"
    options = "--depth {[0, 1, 2, 16, 255][depth % 5]}"
    expect run_command("build {names} -o club {options}").exit_code == 0
    for (a, b) in adds.first_items(4) {
      added = run_command("add club {a.name} {b.name}")
      names.add(" {a.name} {b.name}")
      built = run_command("build {names} -o whole {options}")
      expect built.exit_code == 0
      expect added == if a is :empty and b is :empty { refusal(no_mail) } else { built }
      expect read_file_bytes("club") == read_file_bytes("whole")
    }
  })
}

test "a mailbox that's added twice is there twice" with scenarios {
  with_tool(() => {
    expect run_command("add club mbox mbox").stdout.starts_with("15 messages")
    expect run_command("show club 6 15").stdout == thread[0] + thread[4]
  })
}

test "a Content-Length keeps a separator inside its message" with scenarios {
  with_odd_list(() => {
    expect run_command("show club 4") == CommandResult { stdout: reel }
    expect run_command("show club 1 6") == refusal("there's no message 6: the archive has 5")
    expect run_command("build list.mbox -o list.mbox")
      == refusal("list.mbox isn't an archive, so it won't be replaced")
  })
}
