// Requests that are refused, and leave every file as it was. damage.tests has those that are
// refused for a damaged archive.
import server/scenarios { CommandResult, read_file, read_file_bytes, run_command, write_file }
import /src/format1/writer
import /src/mail { Mail }
import /src/main { refusal, with_tool }
import /src/samples { archive_file, club_mail, format3_file, thread }

pub const no_mail = "there's no mail to store: the input is empty"

test "a pipe whose writer has failed leaves the archive as it was" with scenarios {
  with_tool(() => {
    expect run_command("build - -o club", input: "") == refusal(no_mail)
    expect run_command("show club") == CommandResult { stdout: thread.join("") }
  })
}

test "a build with no mail makes no archive" with scenarios {
  with_tool(() => {
    for name in ["a", "b"] { write_file(name, "") }
    expect run_command("build a b -o new") == refusal(no_mail)
    expect read_file_bytes("new") is none
  })
}

test "a build replaces nothing but an archive" with scenarios {
  with_tool(() => {
    expect run_command("build mbox -o mbox")
      == refusal("mbox isn't an archive, so it won't be replaced")
    expect run_command("build -o note mbox")
      == refusal("note isn't an archive, so it won't be replaced")
    expect run_command("build club -o club") == refusal("club is an archive, and not mail")
    expect run_command("build lost -o club") == refusal("lost: no such file or folder")
    expect read_file("mbox") == thread.join("")
    expect run_command("show club").stdout == thread.join("")
  })
}

test "an add that's refused changes no file" with scenarios {
  with_tool(() => {
    write_file("empty", "")
    write_file("first", writer.file_of(club_mail(24), 16))
    names = ["club", "mbox", "note", "empty", "first", "lost"]
    files = names.map(name => read_file_bytes(name))
    not_archive = "this isn't an archive made by this version of quotes"
    expect run_command("add lost note") == refusal("lost: no such file or folder")
    expect run_command("add mbox note") == refusal("mbox isn't an archive, so it won't be replaced")
    expect run_command("add empty note") == refusal("empty: {not_archive}")
    expect run_command("add first note") == refusal("first is too old for an add: build it again")
    expect run_command("add club note lost") == refusal("lost: no such file or folder")
    expect run_command("add club note club") == refusal("club is an archive, and not mail")
    expect run_command("add club first") == refusal("first is an archive, and not mail")
    expect run_command("add club empty") == refusal(no_mail)
    expect run_command("add club - empty", input: "") == refusal(no_mail)
    for command in ["add club", "add club note --depth 1", "add club note -o lost"] {
      expect run_command(command).exit_code == 2
    }

    expect names.map(name => read_file_bytes(name)) == files
  })
}

// This is "hello" and a newline, gzipped.
const gzipped: [u8; 26] = [
  0x1f, 0x8b, 8, 0, 0, 0, 0, 0, 0, 3, 0xcb, 0x48, 0xcd, 0xc9, 0xc9, 0xe7, 2, 0, 0x20, 0x30, 0x3a,
  0x36, 6, 0, 0, 0,
]

const is_gzipped = "is compressed with gzip: unpack it first"
const is_utf16 = "is in UTF-16: convert it to UTF-8 first"

test "a mailbox that's gzipped or in UTF-16 isn't added" with scenarios {
  with_tool(() => {
    write_file("mbox.gz", gzipped)
    write_file("wide", [0xff, 0xfe, 'h', 0, 'i', 0])
    expect run_command("add club mbox.gz") == refusal("mbox.gz {is_gzipped}")
    expect run_command("add club wide") == refusal("wide {is_utf16}")
    expect run_command("show club") == CommandResult { stdout: thread.join("") }
  })
}

test "an input is refused or stored by its own first two bytes, wherever it's given" (
  rest: List<u8>,
) with scenarios {
  bytes: [u8; 5] = [0x1f, 0x8b, 0xff, 0xfe, 'F']
  (name, others) = (each("odd", "-"), each(("", ""), ("note", ""), ("", "note")))
  command = each("build -o club", "build -o new", "add club")
  with_tool(
    () => for first in bytes {
      for second in bytes {
        input = concat([[first, second], rest])
        write_file("odd", input)
        files = [read_file_bytes("club"), read_file_bytes("new")]
        answer = run_command("{command} {others.0} {name} {others.1}", input: input)
        problem = match (first, second) {
          (0x1f, 0x8b) => is_gzipped
          (0xff, 0xfe) | (0xfe, 0xff) => is_utf16
          else => {
            expect answer.exit_code == 0
            continue
          }
        }

        expect answer == refusal("{name} {problem}")
        expect [read_file_bytes("club"), read_file_bytes("new")] == files
      }
    }
  )
}

test "those bytes are ordinary anywhere else, even in an archive that's added to" with scenarios {
  start = each([u8(0x1f), 0x8b], [u8(0xff), 0xfe], [u8(0xfe), 0xff])
  var mail = Mail.new()
  mail.add_message(start)
  with_tool(() => {
    write_file("club", archive_file(mail, 16))
    inputs = [copy start[..1], copy start[1..], concat(["\n", start])]
    for i, input in inputs {
      write_file("part{i}", input)
      mail.add_message(input)
    }

    expect run_command("add club part0 part1 part2").exit_code == 0
    expect read_file_bytes("club") == archive_file(mail, 16)
  })
}

test "only an archive of the first format refuses a loose search" with scenarios {
  with_tool(() => {
    write_file("first", writer.file_of(club_mail(24), 16))
    write_file("third", format3_file)
    write_file("current", archive_file(club_mail(24), 16))
    expect run_command("search first 'who KEEPS' --loose")
      == refusal("first is too old for a loose search: build it again")
    right = run_command("search current 'who KEEPS' --loose")
    expect right.exit_code == 0 and run_command("search third 'who KEEPS' --loose") == right
  })
}
