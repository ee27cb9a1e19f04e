// What a plain search prints. loose_finding.tests has the loose ones.
import server/scenarios { CommandResult, run_command, write_file }
import /src/main { only_original, refusal, with_odd_list, with_tool }

const tape_drive = """
  message 1, byte 121 · 4 Mar 1997 · Ann · Backups
  │  Bad news: the [tape drive] eats every third backup.
  ├─ message 2, byte 127 · 5 Mar 1997 · Bob
  │  └─ message 3, byte 126 · 6 Mar 1997 · Cy
  └─ message 4, byte 125 · 7 Mar 1997 · Di

  message 5, byte 109 · 8 Mar 1997 · Ed · For sale
     One [tape drive], hungry.

  5 occurrences: 2 originals and 3 repeats

  """

test "a search draws each original with its tree of repeats" with scenarios {
  with_tool(() => {
    expect run_command("search club 'tape drive'") == CommandResult { stdout: tape_drive }
    expect run_command("search club 'tape drive' --count")
      == CommandResult { stdout: "5 occurrences: 2 originals and 3 repeats\n" }
    expect run_command("search club '-- floppy'")
      == CommandResult { exit_code: 1, stdout: "0 occurrences: 0 originals and 0 repeats\n" }
    expect run_command("search club ''") == refusal("the phrase is empty")
  })
}

test "at the depth limit, a quotation hangs higher in its tree" with scenarios {
  with_odd_list(() => {
    expect run_command("search club 'tape drive'") == CommandResult {
      stdout: "message 1, byte 145 · 4 Mar 1997 · Ann · Backups\n"
        + "│  Bad news: the [tape drive] eats every third backup.\n"
        + "├─ message 2, byte 151 · 5 Mar 1997 · Bob\n"
        + "└─ message 3, byte 150 · 6 Mar 1997 · Cy\n\n"
        + "3 occurrences: 1 original and 2 repeats\n",
    }
  })
}

test "a phrase may span lines, overlap itself or look like an option" with scenarios {
  with_odd_list(() => {
    expect run_command("search club 'backup.\nWhich'") == only_original(
      "message 2, byte 179 · 5 Mar 1997 · Bob · Re: Backups",
      "> Bad news: the tape drive eats every third [backup.↵Which] third?",
    )
    expect run_command("search club -- ---") == CommandResult {
      stdout: "message 2, byte 200 · 5 Mar 1997 · Bob · Re: Backups\n   [---]-\n\n"
        + "message 2, byte 201 · 5 Mar 1997 · Bob · Re: Backups\n   -[---]\n\n"
        + "2 occurrences: 2 originals and 0 repeats\n",
    }
  })
}

test "mail can't control the terminal, and long lines are cut between characters" with scenarios {
  with_tool(() => {
    long = "é".repeat(50)
    write_file("odd", "Subject: \u{1b}[2Jx{long}\r\n\r\n\u{7}a\tkey\u{1b}\r\n{long} key {long}\n")
    expect run_command("build odd -o club").exit_code == 0
    subject = "\u{fffd}[2Jx{"é".repeat(37)}…"
    expect run_command("search club key").stdout.lines() == [
      "message 1, byte 121 · {subject}",
      "   \u{fffd}a [key]\u{fffd}",
      "",
      "message 1, byte 228 · {subject}",
      "   …{"é".repeat(29)} [key] {"é".repeat(29)}…",
      "",
      "2 occurrences: 2 originals and 0 repeats",
    ]
  })
}

test "an excerpt drops the blanks that end its line, and a long subject is cut" with scenarios {
  (label, context) = ("8 Mar 1997 · Ed · x{"é".repeat(39)}…", "é".repeat(29))
  with_odd_list(() => {
    expect run_command("search club key") == CommandResult {
      stdout: "message 5, byte 225 · {label}\n   \u{fffd}a [key]\u{fffd}[2J\n\n"
        + "message 5, byte 336 · {label}\n   …{context} [key] {context}…\n\n"
        + "2 occurrences: 2 originals and 0 repeats\n",
    }
  })
}

const complaint = "Our tape drive in the basement eats every third backup we give it!!"

test "an excerpt doesn't end with its line's carriage return" with scenarios {
  (excerpt, heading) = (complaint.replace("tape", "[tape]"), "message 1, byte 23 · Ann")
  first = "From: Ann <a@x>\r\n\r\n{complaint}\r\nHelp.\r\n"
  reply = "From: \"Doc\" Brown <d@x>\n\n> {complaint}\n\nFeed it less.\n"
  with_tool(() => {
    expect run_command("build - -o club", input: first).exit_code == 0
    expect run_command("search club tape") == only_original(heading, excerpt)
    expect run_command("search club TAPE --loose") == only_original(heading, excerpt)
    expect run_command("add club -", input: reply).exit_code == 0
    expect run_command("search club tape") == CommandResult {
      stdout: "{heading}\n│  {excerpt}\n└─ message 2, byte 31 · \"Doc\" Brown\n\n"
        + "2 occurrences: 1 original and 1 repeat\n",
    }

    expect run_command("show club") == CommandResult { stdout: first + reply }
  })
}

table Author | field: Str             | shown: Str {
  first_word | `"Doc" Brown <d@x>`    | `"Doc" Brown`
  last_word  | `Ann "Tape" <a@x>`     | `Ann "Tape"`
  bracket    | `"Ann <3" <a@x>`       | `Ann <3`
  escaped    | `"Ann \"Tape\"" <a@x>` | `Ann "Tape"`
  comma      | `"Lee, Ann" <a@x>`     | `Lee, Ann`
  two_quoted | `"Ann" "Lee" <a@x>`    | `"Ann" "Lee"`
  unclosed   | `Bob 5" Disk <b@x>`    | `Bob 5" Disk`
  backslash  | `"LAB\cy \\" <c@x>`    | `LAB\cy \`
  empty      | `"" <e@x>`             | `"" <e@x>`
  no_address | `"Flo"`                | `Flo`
}

test "an author's name keeps its punctuation" with scenarios {
  var mbox = "", trees = ""
  for i, author in Author.all {
    header = "From list@club.example Tue Mar  4 09:00:00 1997\nFrom: {author.field}\n\n"
    mbox.add("{header}hello\n\n")
    trees.add("message {i + 1}, byte {header.size} · {author.shown}\n   [hello]\n\n")
  }

  with_tool(() => {
    expect run_command("build - -o club --depth 0", input: mbox).exit_code == 0
    expect run_command("search club hello")
      == CommandResult { stdout: "{trees}10 occurrences: 10 originals and 0 repeats\n" }
  })
}
