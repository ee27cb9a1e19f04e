import ./buffer { Buffer }
import ./builder { Division }
import ./excerpts { context_size }
import ./format1/report as old_report
import ./format1/writer
import ./loose_report { loose_output_of }
import ./pieces { Depth }
import ./mail { Mail }
import ./pages { Pages, Sealer, page_size, signature }
import ./samples {
  archive_file, archive_of, club_mail, format3_file, mail_of, phrases_from, tangled_mail, thread,
  tiny_division,
}
import ./unreadable { Unreadable }

// How a search is divided: not at all, as the cores would share it, or by a number of pages.
pub type Split = whole | for_cores | by_pages(Size)

// Plans, follows and draws a search. Returns its trees and its totals.
pub fn search_in_parts(
  archive: Archive,
  phrase: Phrase,
  draws: Bool,
  split: Split,
) -> (List<u8>, Totals) {
  plan = Plan.new(archive, phrase)
  parts: List<(Size, Size)> = match split {
    :whole => [(0, plan.page_count)]
    :for_cores => plan.parts()
    :by_pages(size) => List.filled_by(plan.page_count.ceil_div(size), k => {
      (Size(k * size), Size(min((k + 1) * size, plan.page_count)))
    })
  }

  var out = Buffer.new(), totals = Totals {}
  for (first, end) in parts {
    forest = Search { archive, phrase, plan, draws }.follow(first, end)
    totals.add(Totals.of(forest))
    forest.trees.draw(edit out, _ => {})
  }

  (out.into_list(), totals)
}

fn output_of(archive: Archive, phrase: Phrase, draws: Bool, pages_per_part: Size) -> List<u8> {
  (trees, totals) = search_in_parts(archive, phrase, draws, :by_pages(pages_per_part))
  concat([trees, totals.line()])
}

// The first format's code is the model. Its own tests compare it with a look at every byte.
fn expect_format1_output(mail: Mail, max_depth: Depth, phrases: [List<u8>]) {
  (division, pages_per_part) = each((Division {}, 1000), (tiny_division, 1))
  archive = archive_of(mail, max_depth, division)
  var old_archive = writer.archive_of(mail, max_depth)
  for phrase in phrases {
    var expected = List<u8>()
    totals = old_report.search(edit old_archive, phrase, true, line => expected.extend(line))
    expect output_of(archive, phrase, true, pages_per_part) == concat([expected, totals.line()])
    expect output_of(archive, phrase, false, pages_per_part)[..] == totals.line().bytes
  }
}

test "a search prints what the first format's code does" (seed: u16, depth: u8) {
  mail = tangled_mail(seed)
  expect_format1_output(mail, depth % 5, phrases_from(mail.text, seed))
}

test "so it does in a club's mail" {
  mail = club_mail(30)
  phrases = ["fire", "é", "Ann", "tape drive", "again\n", "\n> > the", "machines"]
  expect_format1_output(mail, each(2, 16), phrases.map(phrase => copy phrase.bytes))
}

test "so it does where trees reach across many messages" {
  var mail = Mail.new()
  for i in 0..420 {
    quoted = if i % 50 == 7 { "> > the tape drive is at {i / 200} again today" } else { "" }
    mail.add_message(
      "{i}\n{quoted}\n{if i % 97 == 0 { "a tape drive is a fine thing to have" } else { "" }}"
    )
  }

  expect_format1_output(mail, 16, [copy "tape".bytes])
}

test "a repeat of a repeat is found, however far the next original is" {
  var mail = Mail.new(), line = "the tape drive eats every third backup\n"
  for i in 0..700 {
    mail.add_message(if i % 100 == 0 and i < 400 { line } else if i == 699 { "tape" } else { "-" })
    if i % 100 == 0 { line = "> {line}" }
  }

  expect_format1_output(mail, 16, [copy "tape".bytes])
}

test "an excerpt is cut at the same place, wherever a reference or a line is" {
  (quoted, gap) = ("\nthe printer is on fire again\n", each(57..=61))
  (before, after) = (each("0123456789abcdefghijklmnopqrstuvwxyz", "é ".repeat(12)), "é-".repeat(7))
  filler = "{before}ABCDEFGHIJKLMNOPQRSTUVWXYZ{after}".bytes.last_items(gap).list()
  var mail = mail_of([quoted])
  mail.add_message(concat([quoted, filler, "key", filler.reversed(), quoted]))
  mail.add_message(concat([filler.reversed(), "key", filler]))
  expect_format1_output(mail, 3, [copy "key".bytes])
}

test "so it is in mail with CR LF, whichever of those a reference has" {
  (quoted, line) = ("the printer is on fire again", "x".repeat(each(57..=61)))
  mail = mail_of([
    "{quoted}\r{quoted.upper_ascii()}",
    "\n{quoted}.",
    "{line}\r\n{quoted}\r\nthe{line}\r\n{quoted}-",
    "{quoted}\r\nthe{line}\r\n",
  ])
  expect_format1_output(mail, 3, [copy "the".bytes, copy "\nthe".bytes, copy "\r\nthe".bytes])
}

test "an archive of the third format prints what one that's built today does" (seed: u16) {
  mail = club_mail(24)
  (earlier, current) = (Archive.open(Pages.in_memory(copy format3_file)), archive_of(mail, 16))
  expect earlier.contents.text.segments.size > 1
  for phrase in phrases_from(mail.text, seed) + [copy mail.text[seed % 999..][..4]] {
    expect output_of(earlier, phrase, true, 1) == output_of(current, phrase, true, 1000)
  }
}

const format3_thread: [u8] = embed "../test/club.format3"

fn contents_to_forge() -> List<u8> {
  current = archive_file(mail_of(thread.map(message => message[..]).repeat(2)), 3)
  file = each(current, copy format3_thread)
  file[signature.size..].chunks(page_size + 4).map(page => copy page[..page_size]).flatten()
}

test "a segment that's said to be far past the end of the file is refused" {
  var contents = contents_to_forge()
  list_start = contents.size - 6 * (contents[contents.size - 6] + 1)
  contents[list_start + 6 * 9 + 5] = 255  // The highest byte of the first segment's place.
  expect first_byte_of(samples.sealed_pages(contents)) fails Unreadable.damaged
}

fn first_byte_of(take pages: Pages) -> u8 {
  archive = Archive.open(pages)
  var text = archive.text_reader(16)
  text.bytes(0, 1)[0]
}

// Checksums catch accidents. This is for a file that someone has altered and sealed again.
test "a forged archive can't cause a panic" (position: u16, byte: u8) {
  var contents = contents_to_forge()
  contents[position % contents.size] = byte
  use_all_of(samples.sealed_pages(contents))
}

test "nor can one with a huge number or a zero at any place" {
  (contents, byte, size) = (contents_to_forge(), each(u8(0), 255), each(1, 6))
  for at in 0..=contents.size - size {
    var forged = copy contents
    forged[at..at + size].fill(byte)
    if forged != contents { use_all_of(samples.sealed_pages(forged)) }
  }
}

// Each use is tried even if another was refused, as it would be by a command of its own.
fn use_all_of(take pages: Pages) {
  archive = Archive.open(pages) catch Unreadable(_) { return }
  for phrase in ["e", "tape drive", "Subject: Re: Backups\n\n> Bad"] {
    for draws in [true, false] {
      _ = output_of(archive, copy phrase.bytes, draws, 1) catch Unreadable(_) {}
    }
  }

  for phrase in ["E", "backups bad news"] {
    _ = loose_output_of(archive, phrase) catch Unreadable(_) {}
  }

  _ = archive.mail_with(samples.mail_of(["more"])) catch Unreadable(_) {}
  var text = archive.text_reader(16), records = archive.copy_reader()
  _ = text.bytes(0, min(archive.contents.text.size, 1 << 16)) catch Unreadable(_) {}
  for index in 0..archive.message_count() {
    record = records.record(index) catch Unreadable(_) { continue }
    var message = List.filled(min(record.size, 1 << 16), u8(0))
    text.read(record.start, edit message) catch Unreadable(_) {}
  }
}

// The lines of a search's output, without the headings, whose byte positions count each CR.
fn excerpts_in(output: [u8]) -> List<Text> {
  output.utf8_lossy().lines().filter(line => line.starts_with("   ")).map(line => copy line)
}

// By each kind of search, and in the first format too.
fn excerpts_of(message: Str, words: Str) -> List<List<Text>> {
  (mail, phrase) = (mail_of([message]), Phrase(copy words.bytes))
  archive = archive_of(mail, 0)
  var old_archive = writer.archive_of(mail, 0), old_output = List<u8>()
  _ = old_report.search(edit old_archive, phrase, true, line => old_output.extend(line))
  [
    excerpts_in(output_of(archive, phrase, true, 1)),
    excerpts_in(loose_output_of(archive, phrase)),
    excerpts_in(old_output),
  ]
}

test "a line's excerpt is the same whether it ends in CR LF or LF" {
  (phrase, last) = (each("key", "\nkey"), each("x", " ", "é", "\u{7}"))
  (lead, more) = (each("", "\n"), each("", "more\n"))
  for size in 0..=2 * context_size {
    line = "x".repeat(size) + last
    message = "{lead}{line}\nkey{line}\n{line}key\n{more}"
    expect excerpts_of(message.replace("\n", "\r\n"), phrase) == excerpts_of(message, phrase)
    expect excerpts_of("key{line}\r\n", "key") == excerpts_of("key{line}\n", "key")
  }
}

test "a carriage return that ends no line is still shown, wherever the excerpt is cut" {
  line = "x".repeat(context_size - 1)
  expect excerpts_of("key{line}\rmore\n", "key").all(lines => lines == ["   [key]{line}\u{fffd}…"])
}
