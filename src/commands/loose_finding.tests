// What a loose search prints.
import server/scenarios { CommandResult, run_command, write_file }
import /src/main { on_machine, only_original, refusal, with_tool }
import ./letters { posted }

const breakdown = """
  Bad news from the machine room: the old Tape
  Drive eats every third backup that we give it.
  """

const quoted_breakdown = """
  > Bad news from the machine room: the old Tape
  > Drive eats every third backup that we give it.

  Then we make two and skip one.
  """

const rewrapped_breakdown = """
  > > Bad news from the machine room: the old
  > > Tape Drive eats every third backup that we
  > > give it.

  It can count, Bob.
  """

const minutes = "Noted, about our tape\n|\n| Drive eats every third backup that we give it."
const advertisement = "One TAPE \t DRIVE, hungry. Not a tapedrive.\nTo test it: cat tape > drive"

const rewrapped_list = posted("Ann", "Tue", 4, "Mar", "Backups", breakdown)
  + posted("Bob", "Wed", 5, "Mar", "Re: Backups", quoted_breakdown)
  + posted("Cy", "Thu", 6, "Mar", "Re: Backups", rewrapped_breakdown)
  + posted("Di", "Fri", 7, "Mar", "Minutes", minutes)
  + posted("Ed", "Sat", 8, "Mar", "For sale", advertisement)

const sold = "From: Flo <flo@club.example>\r\nDate: Sun, 9 Mar 1997 10:30:00 +0000\r\n"
  + "Subject: Sold\r\n\r\nHa ha\r\n>\tHA! Mine.\r\n"
  + "> > > Tape Drive eats every third backup that we\r\n"

fn with_rewrapped_list(scene: fn()) {
  on_machine(() => {
    write_file("list.mbox", rewrapped_list)
    write_file("note", sold)
    expect run_command("build list.mbox note -o club").exit_code == 0
    scene()
  })
}

const loose_tape_drive = """
  message 1, byte 171 · 4 Mar 1997 · Ann · Backups
  │  Bad news from the machine room: the old [Tape Drive] eats every third backup that we give it.
  ├─ message 2, byte 177 · 5 Mar 1997 · Bob
  ├─ message 3, byte 180 · 6 Mar 1997 · Cy
  │  └─ message 6, byte 111 · 9 Mar 1997 · Flo
  └─ message 4, byte 145 · 7 Mar 1997 · Di

  message 5, byte 133 · 8 Mar 1997 · Ed · For sale
     One [TAPE DRIVE], hungry. Not a tapedrive.

  6 occurrences: 2 originals and 4 repeats

  """

test "a loose search follows a quotation across line breaks and marks" with scenarios {
  with_rewrapped_list(() => {
    expect run_command("search club 'tape drive' --loose")
      == CommandResult { stdout: loose_tape_drive }
    pasted = "> > the old\n> > Tape Drive eats every third backup that we\n> > give it.\n"
    expect run_command("search club '{pasted}' --loose --count")
      == CommandResult { stdout: "3 occurrences: 1 original and 2 repeats\n" }
  })
}

test "a mark after a word is text, and a gap may run out of a header" with scenarios {
  with_rewrapped_list(() => {
    expect run_command("search club 'TAPE > drive' --loose") == only_original(
      "message 5, byte 188 · 8 Mar 1997 · Ed · For sale",
      "To test it: cat [tape > drive]",
    )
    expect run_command("search club 'sold ha ha' --loose")
      == only_original("message 6, byte 77 · 9 Mar 1997 · Flo · Sold", "Subject: [Sold Ha ha]")
  })
}

test "loose matches may overlap, but not span messages or be empty" with scenarios {
  with_rewrapped_list(() => {
    expect run_command("search club 'ha ha' --loose --count")
      == CommandResult { stdout: "2 occurrences: 2 originals and 0 repeats\n" }
    expect run_command("search club 'count, bob. from di' --loose")
      == CommandResult { exit_code: 1, stdout: "0 occurrences: 0 originals and 0 repeats\n" }
    for gap in [" > |\n>\t", ""] {
      expect run_command("search club '{gap}' --loose") == refusal("the phrase is empty")
    }
  })
}

test "a loose excerpt is cut and cleaned around its first and last lines" with scenarios {
  with_tool(() => {
    long = "é".repeat(50)
    write_file("odd", "{long} Key\u{1b}\r\n> \r\n> Ring {long}\n> a\tkey\u{1b}\n|rings \r\nmore")
    expect run_command("build odd -o club --depth 0").exit_code == 0
    expect run_command("search club 'key\u{1b} ring' --loose").stdout.lines() == [
      "message 1, byte 101",
      "   …{"é".repeat(29)} [Key\u{fffd} Ring] {"é".repeat(29)}…",
      "",
      "message 1, byte 223",
      "   > a [key\u{fffd} ring]s",
      "",
      "2 occurrences: 2 originals and 0 repeats",
    ]
  })
}

test "a loose search gives the same answer whether its longest word is rare or common"
    with scenarios {
  depth = each(0, 1, 16)
  with_tool(() => {
    write_file("list", rewrapped_list)

    // Only the padding makes its places few enough to be looked at one by one.
    write_file("padding", "-".repeat(20_000))
    answers = ["list", "list padding"].list().map(files => {
      expect run_command("build {files} -o club --depth {depth}").exit_code == 0
      run_command("search club 'OLD tape drive' --loose")
    })

    expect answers[0] == answers[1] and answers[0].stdout.contains("\n3 occurrences")
  })
}
