// These tests run the real main on a simulated machine.
import server/scenarios {
  CommandResult, check_all_or_nothing, read_file_bytes, run_command, write_file,
}
import ./commands/letters { april, bad_news, late, march, may, odd_list, posted, reel }
import ./commands/refused { no_mail }
import ./samples { thread }

// Runs a test's commands on a machine that has no files yet.
pub fn on_machine(scene: fn()) { scenarios.run(main, autostart: false, scene) }

// The same on one that has a `note`, the thread in `mbox`, and its archive in `club`.
pub fn with_tool(scene: fn()) {
  on_machine(() => {
    write_file("mbox", thread.join(""))
    write_file("note", "Subject: hi\n\nhello")
    expect run_command("build mbox -o club").exit_code == 0
    scene()
  })
}

pub fn refusal(message: Str) -> CommandResult {
  CommandResult { exit_code: 2, stderr: "quotes: {message}\n" }
}

test "messages read back byte for byte" with scenarios {
  with_tool(() => {
    expect run_command("show club") == CommandResult { stdout: thread.join("") }
    expect run_command("show club 5 2") == CommandResult { stdout: thread[4] + thread[1] }
    expect run_command("show club 1 6") == refusal("there's no message 6: the archive has 5")
    expect run_command("show club 0") == refusal("there's no message 0: the archive has 5")
  })
}

const tape_drive = """
  message 1, byte 121 · 4 Mar 1997 · Ann · Backups
  │  Bad news: the [tape drive] eats every third backup.
  ├─ message 2, byte 127 · 5 Mar 1997 · Bob
  │  └─ message 3, byte 126 · 6 Mar 1997 · Cy
  └─ message 4, byte 125 · 7 Mar 1997 · Di

  message 5, byte 109 · 8 Mar 1997 · Ed · For sale
     One [tape drive], hungry.

  5 occurrences: 2 originals and 3 repeats

  """

test "a search draws each original with its tree of repeats" with scenarios {
  with_tool(() => {
    expect run_command("search club 'tape drive'") == CommandResult { stdout: tape_drive }
    expect run_command("search club 'tape drive' --count")
      == CommandResult { stdout: "5 occurrences: 2 originals and 3 repeats\n" }
    expect run_command("search club '-- floppy'")
      == CommandResult { exit_code: 1, stdout: "0 occurrences: 0 originals and 0 repeats\n" }
    expect run_command("search club ''") == refusal("the phrase is empty")
  })
}

test "mail can't control the terminal, and long lines are cut between characters" with scenarios {
  with_tool(() => {
    long = "é".repeat(50)
    write_file("odd", "Subject: \u{1b}[2Jx{long}\r\n\r\n\u{7}a\tkey\u{1b}\r\n{long} key {long}\n")
    expect run_command("build odd -o club").exit_code == 0
    subject = "\u{fffd}[2Jx{"é".repeat(37)}…"
    expect run_command("search club key").stdout.lines() == [
      "message 1, byte 121 · {subject}",
      "   \u{fffd}a [key]\u{fffd}",
      "",
      "message 1, byte 228 · {subject}",
      "   …{"é".repeat(29)} [key] {"é".repeat(29)}…",
      "",
      "2 occurrences: 2 originals and 0 repeats",
    ]
  })
}

test "files are numbered on in the order given, and may be empty" with scenarios {
  with_tool(() => {
    write_file("empty", "")
    expect run_command("build note empty mbox -o club").stdout.starts_with("6 messages")
    expect run_command("show club 1 2").stdout == "Subject: hi\n\nhello{thread[0]}"
  })
}

test "the first message keeps its label if the mbox begins with an empty line" with scenarios {
  with_tool(() => {
    write_file("padded", "\n{thread[0]}")
    expect run_command("build padded -o club").exit_code == 0
    expect run_command("search club tape").stdout.lines()[0]
      == "message 1, byte 122 · 4 Mar 1997 · Ann · Backups"
  })
}

const list: List<Text> = [
  posted("Ann", "Tue", 4, "Mar", "Backups", bad_news),
  posted("Ed", "Sat", 8, "Mar", "For sale", "One tape drive, hungry."),
]

const wanted = "From: Flo <flo@club.example>\nDate: Sun, 9 Mar 1997 10:30:00 +0000\n"
  + "Subject: Wanted\n\nAny tape drive will do.\n"

const marked_tape_drive = """
  message 1, byte 148 · 4 Mar 1997 · Ann · Backups
     Bad news: the [tape drive] eats every third backup.

  message 2, byte 133 · 8 Mar 1997 · Ed · For sale
     One [tape drive], hungry.

  message 3, byte 90 · 9 Mar 1997 · Flo · Wanted
     Any [tape drive] will do.

  3 occurrences: 3 originals and 0 repeats

  """

test "a byte-order mark is kept, and hides no message or author" with scenarios {
  with_tool(() => {
    mark = "\u{feff}"
    write_file("list.mbox", mark + list.join(""))
    expect run_command("build list.mbox - -o club", input: mark + wanted).exit_code == 0
    expect run_command("search club 'tape drive'") == CommandResult { stdout: marked_tape_drive }
    expect run_command("show club 3 1") == CommandResult { stdout: mark + wanted + mark + list[0] }
    expect run_command("search club '{mark}From' --count")
      == CommandResult { stdout: "2 occurrences: 2 originals and 0 repeats\n" }
  })
}

test "the depth is chosen, and checked" with scenarios {
  with_tool(() => {
    expect run_command("build mbox -o club --depth 0").stdout.contains(" and 0 references\n")
    expect run_command("show club").stdout == thread.join("")
    expect run_command("build mbox -o club --depth 256").exit_code == 2
    expect run_command("build mbox -o club --depth -1").exit_code == 2
  })
}

test "whatever fails, the archive is the old one or the new one" with scenarios {
  command = each("build note -o club", "add club note")
  with_tool(() => check_all_or_nothing(command, reads: ["show club"]))
}

const breakdown = """
  Bad news from the machine room: the old Tape
  Drive eats every third backup that we give it.
  """

const quoted_breakdown = """
  > Bad news from the machine room: the old Tape
  > Drive eats every third backup that we give it.

  Then we make two and skip one.
  """

const rewrapped_breakdown = """
  > > Bad news from the machine room: the old
  > > Tape Drive eats every third backup that we
  > > give it.

  It can count, Bob.
  """

const minutes = "Noted, about our tape\n|\n| Drive eats every third backup that we give it."
const advertisement = "One TAPE \t DRIVE, hungry. Not a tapedrive.\nTo test it: cat tape > drive"

const rewrapped_list = posted("Ann", "Tue", 4, "Mar", "Backups", breakdown)
  + posted("Bob", "Wed", 5, "Mar", "Re: Backups", quoted_breakdown)
  + posted("Cy", "Thu", 6, "Mar", "Re: Backups", rewrapped_breakdown)
  + posted("Di", "Fri", 7, "Mar", "Minutes", minutes)
  + posted("Ed", "Sat", 8, "Mar", "For sale", advertisement)

const sold = "From: Flo <flo@club.example>\r\nDate: Sun, 9 Mar 1997 10:30:00 +0000\r\n"
  + "Subject: Sold\r\n\r\nHa ha\r\n>\tHA! Mine.\r\n"
  + "> > > Tape Drive eats every third backup that we\r\n"

fn with_rewrapped_list(scene: fn()) {
  on_machine(() => {
    write_file("list.mbox", rewrapped_list)
    write_file("note", sold)
    expect run_command("build list.mbox note -o club").exit_code == 0
    scene()
  })
}

const loose_tape_drive = """
  message 1, byte 171 · 4 Mar 1997 · Ann · Backups
  │  Bad news from the machine room: the old [Tape Drive] eats every third backup that we give it.
  ├─ message 2, byte 177 · 5 Mar 1997 · Bob
  ├─ message 3, byte 180 · 6 Mar 1997 · Cy
  │  └─ message 6, byte 111 · 9 Mar 1997 · Flo
  └─ message 4, byte 145 · 7 Mar 1997 · Di

  message 5, byte 133 · 8 Mar 1997 · Ed · For sale
     One [TAPE DRIVE], hungry. Not a tapedrive.

  6 occurrences: 2 originals and 4 repeats

  """

test "a loose search follows a quotation across line breaks and marks" with scenarios {
  with_rewrapped_list(() => {
    expect run_command("search club 'tape drive' --loose")
      == CommandResult { stdout: loose_tape_drive }
    pasted = "> > the old\n> > Tape Drive eats every third backup that we\n> > give it.\n"
    expect run_command("search club '{pasted}' --loose --count")
      == CommandResult { stdout: "3 occurrences: 1 original and 2 repeats\n" }
  })
}

fn only_original(heading: Str, excerpt: Str) -> CommandResult {
  CommandResult { stdout: "{heading}\n   {excerpt}\n\n1 occurrence: 1 original and 0 repeats\n" }
}

test "a mark after a word is text, and a gap may run out of a header" with scenarios {
  with_rewrapped_list(() => {
    expect run_command("search club 'TAPE > drive' --loose") == only_original(
      "message 5, byte 188 · 8 Mar 1997 · Ed · For sale",
      "To test it: cat [tape > drive]",
    )
    expect run_command("search club 'sold ha ha' --loose")
      == only_original("message 6, byte 77 · 9 Mar 1997 · Flo · Sold", "Subject: [Sold Ha ha]")
  })
}

test "loose matches may overlap, but not span messages or be empty" with scenarios {
  with_rewrapped_list(() => {
    expect run_command("search club 'ha ha' --loose --count")
      == CommandResult { stdout: "2 occurrences: 2 originals and 0 repeats\n" }
    expect run_command("search club 'count, bob. from di' --loose")
      == CommandResult { exit_code: 1, stdout: "0 occurrences: 0 originals and 0 repeats\n" }
    for gap in [" > |\n>\t", ""] {
      expect run_command("search club '{gap}' --loose") == refusal("the phrase is empty")
    }
  })
}

test "a loose excerpt is cut and cleaned around its first and last lines" with scenarios {
  with_tool(() => {
    long = "é".repeat(50)
    write_file("odd", "{long} Key\u{1b}\r\n> \r\n> Ring {long}\n> a\tkey\u{1b}\n|rings \r\nmore")
    expect run_command("build odd -o club --depth 0").exit_code == 0
    expect run_command("search club 'key\u{1b} ring' --loose").stdout.lines() == [
      "message 1, byte 101",
      "   …{"é".repeat(29)} [Key\u{fffd} Ring] {"é".repeat(29)}…",
      "",
      "message 1, byte 223",
      "   > a [key\u{fffd} ring]s",
      "",
      "2 occurrences: 2 originals and 0 repeats",
    ]
  })
}

test "a loose search gives the same answer whether its longest word is rare or common"
    with scenarios {
  depth = each(0, 1, 16)
  with_tool(() => {
    write_file("list", rewrapped_list)

    // Only the padding makes its places few enough to be looked at one by one.
    write_file("padding", "-".repeat(20_000))
    answers = ["list", "list padding"].list().map(files => {
      expect run_command("build {files} -o club --depth {depth}").exit_code == 0
      run_command("search club 'OLD tape drive' --loose")
    })

    expect answers[0] == answers[1] and answers[0].stdout.contains("\n3 occurrences")
  })
}

const line_printer = """
  message 1, byte 136 · 4 Mar 1997 · Ann · Printing
  │  The [line printer] in the basement jams on every second page.
  └─ message 2, byte 142 · 5 Mar 1997 · Bob
     └─ message 3, byte 141 · 1 Apr 1997 · Cy

  message 4, byte 131 · 2 Apr 1997 · Di · Wanted
     One [line printer], any age.


  """

test "each month's mail is added, and its quotations hang under the old mail" with scenarios {
  on_machine(() => {
    expect run_command("build - -o club", input: march).exit_code == 0
    write_file("april.mbox", april)
    expect run_command("add club april.mbox").exit_code == 0
    expect run_command("search club 'line printer'")
      == CommandResult { stdout: "{line_printer}4 occurrences: 2 originals and 2 repeats\n" }

    write_file("late.mbox", late)
    expect run_command("add club - late.mbox", input: may).exit_code == 0
    expect run_command("search club 'line printer' --loose") == CommandResult {
      stdout: "{line_printer}message 5, byte 134 · 1 May 1997 · Ed · Free\n"
        + "   Take our [Line Printer] away, please.\n\n5 occurrences: 3 originals and 2 repeats\n",
    }

    expect run_command("show club") == CommandResult { stdout: march + april + may + late }
  })
}

// Several of these would be cut differently if they were joined to their neighbors.
table Input  | text: Str {
  thread     | thread.join("")
  march      | march
  april      | april
  note       | "Subject: hi\n\nhello"
  unfinished | "{may}no last newline"
  overrun    | "From a@club Tue Mar  4 09:00:00 1997\nContent-Length: {late.size}\n\n"
  late       | late
  marked     | "\u{feff}{april}"
  only_mark  | "\u{feff}"
  padded     | "\n{march}"
  empty      | ""
}

test "adds give the very archive and summary that one build would" (
  first: Input,
  adds: List<(Input, Input)>,
  depth: u8,
) with scenarios {
  on_machine(() => {
    for input in Input.all { write_file(input.name, input.text) }
    var names = "{first.name} march"
    options = "--depth {[0, 1, 2, 16, 255][depth % 5]}"
    expect run_command("build {names} -o club {options}").exit_code == 0
    for (a, b) in adds.first_items(4) {
      added = run_command("add club {a.name} {b.name}")
      names.add(" {a.name} {b.name}")
      built = run_command("build {names} -o whole {options}")
      expect built.exit_code == 0
      expect added == if a is :empty and b is :empty { refusal(no_mail) } else { built }
      expect read_file_bytes("club") == read_file_bytes("whole")
    }
  })
}

test "a mailbox that's added twice is there twice" with scenarios {
  with_tool(() => {
    expect run_command("add club mbox mbox").stdout.starts_with("15 messages")
    expect run_command("show club 6 15").stdout == thread[0] + thread[4]
  })
}

table Author | field: Str             | shown: Str {
  first_word | `"Doc" Brown <d@x>`    | `"Doc" Brown`
  last_word  | `Ann "Tape" <a@x>`     | `Ann "Tape"`
  bracket    | `"Ann <3" <a@x>`       | `Ann <3`
  escaped    | `"Ann \"Tape\"" <a@x>` | `Ann "Tape"`
  comma      | `"Lee, Ann" <a@x>`     | `Lee, Ann`
  two_quoted | `"Ann" "Lee" <a@x>`    | `"Ann" "Lee"`
  unclosed   | `Bob 5" Disk <b@x>`    | `Bob 5" Disk`
  backslash  | `"LAB\cy \\" <c@x>`    | `LAB\cy \`
  empty      | `"" <e@x>`             | `"" <e@x>`
  no_address | `"Flo"`                | `Flo`
}

test "an author's name keeps its punctuation" with scenarios {
  var mbox = "", trees = ""
  for i, author in Author.all {
    header = "From list@club.example Tue Mar  4 09:00:00 1997\nFrom: {author.field}\n\n"
    mbox.add("{header}hello\n\n")
    trees.add("message {i + 1}, byte {header.size} · {author.shown}\n   [hello]\n\n")
  }

  with_tool(() => {
    expect run_command("build - -o club --depth 0", input: mbox).exit_code == 0
    expect run_command("search club hello")
      == CommandResult { stdout: "{trees}10 occurrences: 10 originals and 0 repeats\n" }
  })
}

const complaint = "Our tape drive in the basement eats every third backup we give it!!"

test "an excerpt doesn't end with its line's carriage return" with scenarios {
  (excerpt, heading) = (complaint.replace("tape", "[tape]"), "message 1, byte 23 · Ann")
  first = "From: Ann <a@x>\r\n\r\n{complaint}\r\nHelp.\r\n"
  reply = "From: \"Doc\" Brown <d@x>\n\n> {complaint}\n\nFeed it less.\n"
  with_tool(() => {
    expect run_command("build - -o club", input: first).exit_code == 0
    expect run_command("search club tape") == only_original(heading, excerpt)
    expect run_command("search club TAPE --loose") == only_original(heading, excerpt)
    expect run_command("add club -", input: reply).exit_code == 0
    expect run_command("search club tape") == CommandResult {
      stdout: "{heading}\n│  {excerpt}\n└─ message 2, byte 31 · \"Doc\" Brown\n\n"
        + "2 occurrences: 1 original and 1 repeat\n",
    }

    expect run_command("show club") == CommandResult { stdout: first + reply }
  })
}

fn with_odd_list(scene: fn()) {
  on_machine(() => {
    write_file("list.mbox", odd_list)
    expect run_command("build list.mbox -o club --depth 1").exit_code == 0
    scene()
  })
}

test "at the depth limit, a quotation hangs higher in its tree" with scenarios {
  with_odd_list(() => {
    expect run_command("search club 'tape drive'") == CommandResult {
      stdout: "message 1, byte 145 · 4 Mar 1997 · Ann · Backups\n"
        + "│  Bad news: the [tape drive] eats every third backup.\n"
        + "├─ message 2, byte 151 · 5 Mar 1997 · Bob\n"
        + "└─ message 3, byte 150 · 6 Mar 1997 · Cy\n\n"
        + "3 occurrences: 1 original and 2 repeats\n",
    }
  })
}

test "a phrase may span lines, overlap itself or look like an option" with scenarios {
  with_odd_list(() => {
    expect run_command("search club 'backup.\nWhich'") == only_original(
      "message 2, byte 179 · 5 Mar 1997 · Bob · Re: Backups",
      "> Bad news: the tape drive eats every third [backup.↵Which] third?",
    )
    expect run_command("search club -- ---") == CommandResult {
      stdout: "message 2, byte 200 · 5 Mar 1997 · Bob · Re: Backups\n   [---]-\n\n"
        + "message 2, byte 201 · 5 Mar 1997 · Bob · Re: Backups\n   -[---]\n\n"
        + "2 occurrences: 2 originals and 0 repeats\n",
    }
  })
}

test "an excerpt drops the blanks that end its line, and a long subject is cut" with scenarios {
  (label, context) = ("8 Mar 1997 · Ed · x{"é".repeat(39)}…", "é".repeat(29))
  with_odd_list(() => {
    expect run_command("search club key") == CommandResult {
      stdout: "message 5, byte 225 · {label}\n   \u{fffd}a [key]\u{fffd}[2J\n\n"
        + "message 5, byte 336 · {label}\n   …{context} [key] {context}…\n\n"
        + "2 occurrences: 2 originals and 0 repeats\n",
    }
  })
}

test "a Content-Length keeps a separator inside its message" with scenarios {
  with_odd_list(() => {
    expect run_command("show club 4") == CommandResult { stdout: reel }
    expect run_command("show club 1 6") == refusal("there's no message 6: the archive has 5")
    expect run_command("build list.mbox -o list.mbox")
      == refusal("list.mbox isn't an archive, so it won't be replaced")
  })
}
