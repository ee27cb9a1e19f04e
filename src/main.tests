// These tests run the real main on a simulated machine.
import sim
import server/scenarios {
  CommandResult, check_all_or_nothing, check_concurrent, read_file, read_file_bytes, run_command,
  write_file,
}
import ./format1/writer
import ./samples { archive_file, club_mail, format3_file, thread, tiny_division }

// Runs a test's commands on a machine that has the thread in `mbox`, and its archive in `club`.
fn with_tool(scene: fn()) {
  scenarios.run(main, autostart: false, () => {
    write_file("mbox", thread.join(""))
    write_file("note", "Subject: hi\n\nhello")
    expect run_command("build mbox -o club").exit_code == 0
    scene()
  })
}

fn refusal(message: Str) -> CommandResult {
  CommandResult { exit_code: 2, stderr: "quotes: {message}\n" }
}

test "messages read back byte for byte" with scenarios {
  with_tool(() => {
    expect run_command("show club") == CommandResult { stdout: thread.join("") }
    expect run_command("show club 5 2") == CommandResult { stdout: thread[4] + thread[1] }
    expect run_command("show club 1 6") == refusal("there's no message 6: the archive has 5")
    expect run_command("show club 0") == refusal("there's no message 0: the archive has 5")
  })
}

const tape_drive = """
  message 1, byte 121 · 4 Mar 1997 · Ann · Backups
  │  Bad news: the [tape drive] eats every third backup.
  ├─ message 2, byte 127 · 5 Mar 1997 · Bob
  │  └─ message 3, byte 126 · 6 Mar 1997 · Cy
  └─ message 4, byte 125 · 7 Mar 1997 · Di

  message 5, byte 109 · 8 Mar 1997 · Ed · For sale
     One [tape drive], hungry.

  5 occurrences: 2 originals and 3 repeats

  """

test "a search draws each original with its tree of repeats" with scenarios {
  with_tool(() => {
    expect run_command("search club 'tape drive'") == CommandResult { stdout: tape_drive }
    expect run_command("search club 'tape drive' --count")
      == CommandResult { stdout: "5 occurrences: 2 originals and 3 repeats\n" }
    expect run_command("search club '-- floppy'")
      == CommandResult { exit_code: 1, stdout: "0 occurrences: 0 originals and 0 repeats\n" }
    expect run_command("search club ''") == refusal("the phrase is empty")
  })
}

test "mail can't control the terminal, and long lines are cut between characters" with scenarios {
  with_tool(() => {
    long = "é".repeat(50)
    write_file("odd", "Subject: \u{1b}[2Jx{long}\r\n\r\n\u{7}a\tkey\u{1b}\r\n{long} key {long}\n")
    expect run_command("build odd -o club").exit_code == 0
    subject = "\u{fffd}[2Jx{"é".repeat(37)}…"
    expect run_command("search club key").stdout.lines() == [
      "message 1, byte 121 · {subject}",
      "   \u{fffd}a [key]\u{fffd}",
      "",
      "message 1, byte 228 · {subject}",
      "   …{"é".repeat(29)} [key] {"é".repeat(29)}…",
      "",
      "2 occurrences: 2 originals and 0 repeats",
    ]
  })
}

test "files are numbered on in the order given, and may be empty" with scenarios {
  with_tool(() => {
    write_file("empty", "")
    expect run_command("build note empty mbox -o club").stdout.starts_with("6 messages")
    expect run_command("show club 1 2").stdout == "Subject: hi\n\nhello{thread[0]}"
  })
}

const no_mail = "there's no mail to store: the input is empty"

test "a pipe whose writer has failed leaves the archive as it was" with scenarios {
  with_tool(() => {
    expect run_command("build - -o club", input: "") == refusal(no_mail)
    expect run_command("show club") == CommandResult { stdout: thread.join("") }
  })
}

test "a build with no mail makes no archive" with scenarios {
  with_tool(() => {
    for name in ["a", "b"] { write_file(name, "") }
    expect run_command("build a b -o new") == refusal(no_mail)
    expect read_file_bytes("new") is none
  })
}

test "the first message keeps its label if the mbox begins with an empty line" with scenarios {
  with_tool(() => {
    write_file("padded", "\n{thread[0]}")
    expect run_command("build padded -o club").exit_code == 0
    expect run_command("search club tape").stdout.lines()[0]
      == "message 1, byte 122 · 4 Mar 1997 · Ann · Backups"
  })
}

const list: List<Text> = [
  "From ann@club.example Tue Mar  4 09:00:00 1997\nFrom: Ann <ann@club.example>\n"
    + "Date: Tue, 4 Mar 1997 09:00:00 +0000\nSubject: Backups\n\n"
    + "Bad news: the tape drive eats every third backup.\n\n",
  "From ed@club.example Sat Mar  8 09:00:00 1997\nFrom: Ed <ed@club.example>\n"
    + "Date: Sat, 8 Mar 1997 09:00:00 +0000\nSubject: For sale\n\nOne tape drive, hungry.\n\n",
]

const wanted = "From: Flo <flo@club.example>\nDate: Sun, 9 Mar 1997 10:30:00 +0000\n"
  + "Subject: Wanted\n\nAny tape drive will do.\n"

const marked_tape_drive = """
  message 1, byte 148 · 4 Mar 1997 · Ann · Backups
     Bad news: the [tape drive] eats every third backup.

  message 2, byte 133 · 8 Mar 1997 · Ed · For sale
     One [tape drive], hungry.

  message 3, byte 90 · 9 Mar 1997 · Flo · Wanted
     Any [tape drive] will do.

  3 occurrences: 3 originals and 0 repeats

  """

test "a byte-order mark is kept, and hides no message or author" with scenarios {
  with_tool(() => {
    mark = "\u{feff}"
    write_file("list.mbox", mark + list.join(""))
    expect run_command("build list.mbox - -o club", input: mark + wanted).exit_code == 0
    expect run_command("search club 'tape drive'") == CommandResult { stdout: marked_tape_drive }
    expect run_command("show club 3 1") == CommandResult { stdout: mark + wanted + mark + list[0] }
    expect run_command("search club '{mark}From' --count")
      == CommandResult { stdout: "2 occurrences: 2 originals and 0 repeats\n" }
  })
}

test "the depth is chosen, and checked" with scenarios {
  with_tool(() => {
    expect run_command("build mbox -o club --depth 0").stdout.contains(" and 0 references\n")
    expect run_command("show club").stdout == thread.join("")
    expect run_command("build mbox -o club --depth 256").exit_code == 2
    expect run_command("build mbox -o club --depth -1").exit_code == 2
  })
}

test "a build replaces nothing but an archive" with scenarios {
  with_tool(() => {
    expect run_command("build mbox -o mbox")
      == refusal("mbox isn't an archive, so it won't be replaced")
    expect run_command("build -o note mbox")
      == refusal("note isn't an archive, so it won't be replaced")
    expect run_command("build club -o club") == refusal("club is an archive, and not mail")
    expect run_command("build lost -o club") == refusal("lost: no such file or folder")
    expect read_file("mbox") == thread.join("")
    expect run_command("show club").stdout == thread.join("")
  })
}

test "mail that arrives at the archive's name is kept, until just before the rename"
    with scenarios {
  has_archive = each(true, false)
  with_tool(() => {
    archive = read_file_bytes("club") else panic("it was just built")
    var losses = 0
    for operation in 1..=40 {
      out = "out{operation}"
      if has_archive { write_file(out, archive) }
      (answer, arrival) = sim.pause_at_file_operation(
        operation,
        1m,
        () => run_command("build mbox -o {out}"),
        _ => write_file(out, "mail"),
      )

      if operation == 40 { expect arrival is none }  // So no operation was left out.
      if arrival is none { continue }
      if answer.exit_code != 0 {
        expect answer == refusal("{out} isn't an archive, so it won't be replaced")
      }

      if read_file(out) != "mail" { losses += 1 }
    }

    // A save ends with a sync and a rename, and the build can't look between those.
    expect losses <= 2
  })
}

test "a file that isn't a whole archive is refused" with scenarios {
  with_tool(() => {
    expect run_command("show lost") == refusal("lost: no such file or folder")
    expect run_command("show mbox")
      == refusal("mbox: this isn't an archive made by this version of quotes")
    var file = read_file_bytes("club") else panic("it was just built")
    write_file("short", file[..file.size - 1])
    expect run_command("show short") == refusal("short: the archive is damaged")
    file[each(8, 1028 + 300)] ^= 1  // In the stamp, or in the first page of text.
    write_file("flipped", file)
    expect run_command("show flipped") == refusal("flipped: the archive is damaged")
  })
}

test "an archive that another has begun to overwrite is refused" with scenarios {
  with_tool(() => {
    write_file("edited", thread.join("").replace("Ann", "Eve").replace("Bad", "Old"))
    expect run_command("build edited -o other").exit_code == 0
    var file = read_file_bytes("club") else panic("it was just built")
    other = read_file_bytes("other") else panic("it was just built")
    half = pages.signature.size + file.size / 2 / 1028 * 1028  // In whole pages.
    file[..half].copy_from(other[..half])
    write_file("club", file)
    expect run_command("search club news") == refusal("club: the archive is damaged")
  })
}

test "damage to any page stops a command that reads it, and never changes an answer"
    with scenarios {
  mail = club_mail(24)
  file = each(archive_file(mail, 16, tiny_division), copy format3_file, writer.file_of(mail, 16))
  command = each(
    "show club",
    "show club 20",
    "search club é",
    "search club 'keeps the'",
    "search club '> > ' -c",
  )
  expect_damage_is_noticed(file, command)
}

test "so it is for a loose search" with scenarios {
  file = each(archive_file(club_mail(24), 16, tiny_division), copy format3_file)
  expect_damage_is_noticed(file, "search club 'who KEEPS' --loose")
}

fn expect_damage_is_noticed(file: List<u8>, command: Str) {
  scenarios.run(main, autostart: false, () => {
    write_file("club", file)
    right = run_command(command)
    expect right.exit_code == 0
    var refusals = 0
    for at in pages.signature.size..file.size by 509 {
      var damaged = copy file
      damaged[at] ^= u8(1) << (at % 8)
      write_file("club", damaged)
      answer = run_command(command)
      if answer == right { continue }
      expect answer
        == CommandResult { ..refusal("club: the archive is damaged"), stdout: answer.stdout }
      expect right.stdout.starts_with(answer.stdout)
      refusals += 1
    }

    expect refusals > 0
  })
}

test "an archive isn't misread if its signature names another format" with scenarios {
  file = each(archive_file(club_mail(24), 16, tiny_division), copy format3_file)
  scenarios.run(main, autostart: false, () => {
    write_file("club", file)
    right = run_command("search club printer")
    expect right.exit_code == 0
    var damaged = copy file
    damaged[pages.signature.size - 1] = each('2', '3', '4')
    write_file("club", damaged)
    expect run_command("search club printer") == right
  })
}

test "whatever fails, the archive is the old one or the new one" with scenarios {
  with_tool(() => check_all_or_nothing("build note -o club", reads: ["show club"]))
}

table Concurrent | arguments: Str {
  build_one      | "build note -o club"
  build_both     | "build mbox note -o club"
  show           | "show club"
}

test "two commands at once act as if one ran after the other" (
  first: Concurrent,
  second: Concurrent,
) with scenarios {
  with_tool(() => check_concurrent(first.arguments, second.arguments))
}

const quoted = "this is about the old tape drive"

// In each line, "drive:" runs from a reference into fresh text. The archive's layout is the same
// for any name of three letters, so its checksums wouldn't tell one from another.
fn mail_with_many_joints(name: Str) -> Text {
  lines = List.filled_by(min_shared_work, i => "{quoted}:{i}\n")
  "From: {name}\n\n{lines.join("")}"
}

test "a search on all cores keeps to the archive that it opened, if a build replaces it"
    with scenarios {
  options = each("", " --loose")
  scenarios.run(main, autostart: false, () => {
    write_file("first", "{quoted}.")
    for name in ["Ann", "Bob"] { write_file(name, mail_with_many_joints(name)) }
    expect run_command("build first Ann -o club --depth 1").exit_code == 0
    archive = Archive.open(Pages.in_memory(read_file_bytes("club") else panic("it was just built")))
    expect Plan.new(archive, copy "drive:".bytes).work() >= min_shared_work
    check_concurrent("search club drive:{options}", "build first Bob -o club --depth 1")
  })
}

const rewrapped_list = """
  From ann@club.example Tue Mar  4 09:00:00 1997
  From: Ann <ann@club.example>
  Date: Tue, 4 Mar 1997 09:00:00 +0000
  Subject: Backups

  Bad news from the machine room: the old Tape
  Drive eats every third backup that we give it.

  From bob@club.example Wed Mar  5 09:00:00 1997
  From: Bob <bob@club.example>
  Date: Wed, 5 Mar 1997 09:00:00 +0000
  Subject: Re: Backups

  > Bad news from the machine room: the old Tape
  > Drive eats every third backup that we give it.

  Then we make two and skip one.

  From cy@club.example Thu Mar  6 09:00:00 1997
  From: Cy <cy@club.example>
  Date: Thu, 6 Mar 1997 09:00:00 +0000
  Subject: Re: Backups

  > > Bad news from the machine room: the old
  > > Tape Drive eats every third backup that we
  > > give it.

  It can count, Bob.

  From di@club.example Fri Mar  7 09:00:00 1997
  From: Di <di@club.example>
  Date: Fri, 7 Mar 1997 09:00:00 +0000
  Subject: Minutes

  Noted, about our tape
  |
  | Drive eats every third backup that we give it.

  From ed@club.example Sat Mar  8 09:00:00 1997
  From: Ed <ed@club.example>
  Date: Sat, 8 Mar 1997 09:00:00 +0000
  Subject: For sale

  One TAPE \t DRIVE, hungry. Not a tapedrive.
  To test it: cat tape > drive


  """

const sold = "From: Flo <flo@club.example>\r\nDate: Sun, 9 Mar 1997 10:30:00 +0000\r\n"
  + "Subject: Sold\r\n\r\nHa ha\r\n>\tHA! Mine.\r\n"
  + "> > > Tape Drive eats every third backup that we\r\n"

fn with_rewrapped_list(scene: fn()) {
  scenarios.run(main, autostart: false, () => {
    write_file("list.mbox", rewrapped_list)
    write_file("note", sold)
    expect run_command("build list.mbox note -o club").exit_code == 0
    scene()
  })
}

const loose_tape_drive = """
  message 1, byte 171 · 4 Mar 1997 · Ann · Backups
  │  Bad news from the machine room: the old [Tape Drive] eats every third backup that we give it.
  ├─ message 2, byte 177 · 5 Mar 1997 · Bob
  ├─ message 3, byte 180 · 6 Mar 1997 · Cy
  │  └─ message 6, byte 111 · 9 Mar 1997 · Flo
  └─ message 4, byte 145 · 7 Mar 1997 · Di

  message 5, byte 133 · 8 Mar 1997 · Ed · For sale
     One [TAPE DRIVE], hungry. Not a tapedrive.

  6 occurrences: 2 originals and 4 repeats

  """

test "a loose search follows a quotation across line breaks and marks" with scenarios {
  with_rewrapped_list(() => {
    expect run_command("search club 'tape drive' --loose")
      == CommandResult { stdout: loose_tape_drive }
    pasted = "> > the old\n> > Tape Drive eats every third backup that we\n> > give it.\n"
    expect run_command("search club '{pasted}' --loose --count")
      == CommandResult { stdout: "3 occurrences: 1 original and 2 repeats\n" }
  })
}

fn only_original(heading: Str, excerpt: Str) -> CommandResult {
  CommandResult { stdout: "{heading}\n   {excerpt}\n\n1 occurrence: 1 original and 0 repeats\n" }
}

test "a mark after a word is text, and a gap may run out of a header" with scenarios {
  with_rewrapped_list(() => {
    expect run_command("search club 'TAPE > drive' --loose") == only_original(
      "message 5, byte 188 · 8 Mar 1997 · Ed · For sale",
      "To test it: cat [tape > drive]",
    )
    expect run_command("search club 'sold ha ha' --loose")
      == only_original("message 6, byte 77 · 9 Mar 1997 · Flo · Sold", "Subject: [Sold Ha ha]")
  })
}

test "loose matches may overlap, but not span messages or be empty" with scenarios {
  with_rewrapped_list(() => {
    expect run_command("search club 'ha ha' --loose --count")
      == CommandResult { stdout: "2 occurrences: 2 originals and 0 repeats\n" }
    expect run_command("search club 'count, bob. from di' --loose")
      == CommandResult { exit_code: 1, stdout: "0 occurrences: 0 originals and 0 repeats\n" }
    for gap in [" > |\n>\t", ""] {
      expect run_command("search club '{gap}' --loose") == refusal("the phrase is empty")
    }
  })
}

test "a loose excerpt is cut and cleaned around its first and last lines" with scenarios {
  with_tool(() => {
    long = "é".repeat(50)
    write_file("odd", "{long} Key\u{1b}\r\n> \r\n> Ring {long}\n> a\tkey\u{1b}\n|rings \r\nmore")
    expect run_command("build odd -o club --depth 0").exit_code == 0
    expect run_command("search club 'key\u{1b} ring' --loose").stdout.lines() == [
      "message 1, byte 101",
      "   …{"é".repeat(29)} [Key\u{fffd} Ring] {"é".repeat(29)}…",
      "",
      "message 1, byte 223",
      "   > a [key\u{fffd} ring]s",
      "",
      "2 occurrences: 2 originals and 0 repeats",
    ]
  })
}

test "only an archive of the first format refuses a loose search" with scenarios {
  with_tool(() => {
    write_file("first", writer.file_of(club_mail(24), 16))
    write_file("third", format3_file)
    write_file("current", archive_file(club_mail(24), 16))
    expect run_command("search first 'who KEEPS' --loose")
      == refusal("first is too old for a loose search: build it again")
    right = run_command("search current 'who KEEPS' --loose")
    expect right.exit_code == 0 and run_command("search third 'who KEEPS' --loose") == right
  })
}

test "a loose search gives the same answer whether its longest word is rare or common"
    with scenarios {
  depth = each(0, 1, 16)
  with_tool(() => {
    write_file("list", rewrapped_list)

    // Only the padding makes its places few enough to be looked at one by one.
    write_file("padding", "-".repeat(20_000))
    answers = ["list", "list padding"].list().map(files => {
      expect run_command("build {files} -o club --depth {depth}").exit_code == 0
      run_command("search club 'OLD tape drive' --loose")
    })

    expect answers[0] == answers[1] and answers[0].stdout.contains("\n3 occurrences")
  })
}
