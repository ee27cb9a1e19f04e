// What each command does with an archive that's damaged.
import server/scenarios { CommandResult, read_file_bytes, run_command, write_file }
import /src/format1/writer
import /src/main { on_machine, refusal, with_tool }
import /src/pages
import /src/samples { archive_file, club_mail, format3_file, thread, tiny_division }
import ./letters { late }

test "a file that isn't a whole archive is refused" with scenarios {
  with_tool(() => {
    expect run_command("show lost") == refusal("lost: no such file or folder")
    expect run_command("show mbox")
      == refusal("mbox: this isn't an archive made by this version of quotes")
    var file = read_file_bytes("club") else panic("it was just built")
    write_file("short", file[..file.size - 1])
    expect run_command("show short") == refusal("short: the archive is damaged")
    file[each(8, 1028 + 300)] ^= 1  // In the stamp, or in the first page of text.
    write_file("flipped", file)
    expect run_command("show flipped") == refusal("flipped: the archive is damaged")
  })
}

test "an archive that another has begun to overwrite is refused" with scenarios {
  with_tool(() => {
    write_file("edited", thread.join("").replace("Ann", "Eve").replace("Bad", "Old"))
    expect run_command("build edited -o other").exit_code == 0
    var file = read_file_bytes("club") else panic("it was just built")
    other = read_file_bytes("other") else panic("it was just built")
    half = pages.signature.size + file.size / 2 / 1028 * 1028  // In whole pages.
    file[..half].copy_from(other[..half])
    write_file("club", file)
    expect run_command("search club news") == refusal("club: the archive is damaged")
  })
}

test "an archive isn't misread if its signature names another format" with scenarios {
  file = each(archive_file(club_mail(24), 16, tiny_division), copy format3_file)
  on_machine(() => {
    write_file("club", file)
    right = run_command("search club printer")
    expect right.exit_code == 0
    var damaged = copy file
    damaged[pages.signature.size - 1] = each('2', '3', '4')
    write_file("club", damaged)
    expect run_command("search club printer") == right
  })
}

// Makes `club` the archive with one bit flipped, in each of its pages in turn, and passes `scene`
// those bytes.
fn with_each_flip(file: [u8], scene: fn([u8])) {
  for at in pages.signature.size..file.size by 509 {
    var damaged = copy file
    damaged[at] ^= u8(1) << (at % 8)
    write_file("club", damaged)
    scene(damaged)
  }
}

fn expect_damage_is_noticed(file: List<u8>, command: Str) {
  on_machine(() => {
    write_file("club", file)
    right = run_command(command)
    expect right.exit_code == 0
    var refusals = 0
    with_each_flip(file, _ => {
      answer = run_command(command)
      if answer == right { return }
      expect answer
        == CommandResult { ..refusal("club: the archive is damaged"), stdout: answer.stdout }
      expect right.stdout.starts_with(answer.stdout)
      refusals += 1
    })

    expect refusals > 0
  })
}

test "damage to any page stops a command that reads it, and never changes an answer"
    with scenarios {
  mail = club_mail(24)
  file = each(archive_file(mail, 16, tiny_division), copy format3_file, writer.file_of(mail, 16))
  command = each(
    "show club",
    "show club 20",
    "search club é",
    "search club 'keeps the'",
    "search club '> > ' -c",
  )
  expect_damage_is_noticed(file, command)
}

test "so it is for a loose search" with scenarios {
  file = each(archive_file(club_mail(24), 16, tiny_division), copy format3_file)
  expect_damage_is_noticed(file, "search club 'who KEEPS' --loose")
}

test "damage to any page stops an add, or leaves no trace in what it saves" with scenarios {
  file = each(archive_file(club_mail(24), 16, tiny_division), copy format3_file)
  var mail = club_mail(24), refusals = 0
  mail.add_message(late)
  right = archive_file(mail, 16)
  on_machine(() => {
    with_each_flip(file, damaged => {
      answer = run_command("add club -", input: late)
      if answer.exit_code == 0 {
        expect read_file_bytes("club") == right
      } else {
        expect answer == refusal("club: the archive is damaged")
        expect read_file_bytes("club") == damaged
        refusals += 1
      }
    })

    expect 0 < refusals < file.size / 509
  })
}
