import ./archive { Archive }
import ./pages { Pages }
import ./samples {
  archive_file, archive_of, club_mail, mail_of, noise, tangled_mail, tiny_division,
}
import ./unreadable { Unreadable }

fn expect_reads_back(mail: Mail, max_depth: Depth) {
  archive = archive_of(mail, max_depth, each(Division {}, tiny_division))
  var text = archive.text_reader(16), records = archive.copy_reader()
  expect archive.message_count() == mail.message_count()
  for index in 0..mail.message_count() {
    record = records.record(index)
    var message = List.filled(record.size, u8(0))
    text.read(record.start, edit message)
    expect message[..] == mail.text[mail.bounds[index]..mail.bounds[index + 1]]
  }
}

test "every message reads back, however the build is divided" (seed: u16, depth: u8) {
  expect_reads_back(tangled_mail(seed), depth % 5)
}

test "so does a club's mail, in many segments" { expect_reads_back(club_mail(60), each(0, 16)) }

test "the archive grows with the fresh text, and hardly at all with its repeats" {
  var mail = Mail.new()
  mail.add_message(noise(10_000, 1))
  once = archive_file(mail, 4).size
  for _ in 0..20 { mail.add_message(noise(10_000, 1)) }
  expect once < 15_000 + 1028  // The stamp has a page to itself.
  expect archive_file(mail, 4).size - once < 20 * 20 + 1000
}

// Threads in which each reply quotes all of the last message, with a new mark on each line.
fn quoted_mail(reply_count: Size, line_size: Size) -> Mail {
  var mail = Mail.new()
  for thread in 0..8 {
    lines = List.filled_by(25, i => noise(line_size, u64(25 * thread + i)).replace("\n", " "))
    for depth in 0..=reply_count {
      mail.add_message(lines.flat_map(line => concat(["> ".repeat(depth), line, "\n"])))
    }
  }

  mail
}

fn built_from(mail: Mail) -> Built {
  build(mail, 16, Division {}, _ => {})
}

// README.md gives this figure and the next.
test "a fresh byte takes 1.3 to 1.4 bytes" {
  var mail = Mail.new()
  mail.add_message(noise(200_000, 1))
  expect built_from(mail).file_size <= 264_000
}

test "a line that's quoted takes one reference of about 25 bytes, however long it is" {
  line_size = each(40, 72, 1000)
  (written, quoted) = (built_from(quoted_mail(0, line_size)), built_from(quoted_mail(8, line_size)))
  (line_count, marks) = (8 * 8 * 25, quoted.fresh_size - written.fresh_size)
  expect quoted.reference_count <= line_count and marks <= 2 * line_count
  expect quoted.file_size - written.file_size <= 25 * line_count + marks * 13 / 10
}

fn open(take file: List<u8>) -> Archive { Archive.open(Pages.in_memory(file)) }

test "a file that's cut short is refused, even between pages" {
  file = archive_file(club_mail(20), 4)
  for size in 8..file.size by 257 { expect open(copy file[..size]) fails Unreadable.damaged }

  expect open(archive_file(mail_of([]), 4)).message_count() == 0
}
