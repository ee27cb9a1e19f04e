// How the inputs are cut into messages and numbered. refused.tests has those that aren't mail.
import server/scenarios { CommandResult, run_command, write_file }
import /src/main { refusal, with_odd_list, with_tool }
import /src/samples { thread }
import ./letters { bad_news, posted, reel }

test "files are numbered on in the order given, and may be empty" with scenarios {
  with_tool(() => {
    write_file("empty", "")
    expect run_command("build note empty mbox -o club").stdout.starts_with("6 messages")
    expect run_command("show club 1 2").stdout == "Subject: hi\n\nhello{thread[0]}"
  })
}

test "the first message keeps its label if the mbox begins with an empty line" with scenarios {
  with_tool(() => {
    write_file("padded", "\n{thread[0]}")
    expect run_command("build padded -o club").exit_code == 0
    expect run_command("search club tape").stdout.lines()[0]
      == "message 1, byte 122 · 4 Mar 1997 · Ann · Backups"
  })
}

const list: List<Text> = [
  posted("Ann", "Tue", 4, "Mar", "Backups", bad_news),
  posted("Ed", "Sat", 8, "Mar", "For sale", "One tape drive, hungry."),
]

const wanted = "From: Flo <flo@club.example>\nDate: Sun, 9 Mar 1997 10:30:00 +0000\n"
  + "Subject: Wanted\n\nAny tape drive will do.\n"

const marked_tape_drive = """
  message 1, byte 148 · 4 Mar 1997 · Ann · Backups
     Bad news: the [tape drive] eats every third backup.

  message 2, byte 133 · 8 Mar 1997 · Ed · For sale
     One [tape drive], hungry.

  message 3, byte 90 · 9 Mar 1997 · Flo · Wanted
     Any [tape drive] will do.

  3 occurrences: 3 originals and 0 repeats

  """

test "a byte-order mark is kept, and hides no message or author" with scenarios {
  with_tool(() => {
    mark = "\u{feff}"
    write_file("list.mbox", mark + list.join(""))
    expect run_command("build list.mbox - -o club", input: mark + wanted).exit_code == 0
    expect run_command("search club 'tape drive'") == CommandResult { stdout: marked_tape_drive }
    expect run_command("show club 3 1") == CommandResult { stdout: mark + wanted + mark + list[0] }
    expect run_command("search club '{mark}From' --count")
      == CommandResult { stdout: "2 occurrences: 2 originals and 0 repeats\n" }
  })
}

test "a Content-Length keeps a separator inside its message" with scenarios {
  with_odd_list(() => {
    expect run_command("show club 4") == CommandResult { stdout: reel }
    expect run_command("show club 1 6") == refusal("there's no message 6: the archive has 5")
    expect run_command("build list.mbox -o list.mbox")
      == refusal("list.mbox isn't an archive, so it won't be replaced")
  })
}
