// The command line. This is the only module that names files or prints.
import cli
import io
import system
import ./format1/archive { Archive, Phrase }
import ./mail { Mail }
import ./format1/pages { Pages, has_signature }
import ./unreadable { Unreadable }
import ./pieces { Depth }
import ./format1/report as old_report
import ./report { Totals, count }

const output_chunk_size = 1 << 20
const huge_page_size = 1 << 21

// Stores a mailing list so that a phrase can be followed from where it was first written to every
// later quotation.
type Command =
  | build(Build)  // make an archive from mbox files or single messages, oldest first
  | search(archive: cli.File, phrase: cli.AnyText, Search)  // print each original with its repeats
  | show(archive: cli.File, messages: List<Int>)  // print these messages, counting from 1, or all

data Build {
  mailboxes: Mailboxes,
  out: cli.File,      // the archive to write
  depth: Depth = 16,  // the longest chain of references to allow, from 0 to 255
}

data Search {
  count: Bool,  // print only the totals
}

type Mailboxes = List<cli.FileOrDash> where it.size > 0

Command is cli.Cli

Build is cli.Cli {
  mailboxes as "MAILBOX", out as "-o --out ARCHIVE", depth as "-d --depth N"
}

Search is cli.Cli { count as "-c --count" }

// A request that can't be carried out, with the message for the user.
type Refused { message: Text }

fn build(options: Build) {
  out = options.out.path()
  if not is_replaceable(out) {
    fail Refused { message: "{options.out.text()} isn't an archive, so it won't be replaced" }
  }

  mail = read_mail(options.mailboxes)
  built = archive.build(mail, options.depth)
  io.save(out, built.file)
  Console.print("{count(mail.message_count(), "message")} of {count(mail.text.size, "byte")}")
  Console.print(
    "{count(built.fresh_size, "fresh byte")} and {count(built.reference_count, "reference")}"
  )
  Console.print(
    "{count(built.seam_count, "seam")} indexed, in an archive of {count(built.file.size, "byte")}"
  )
}

// Reads the files straight into one list, which is made as large as they seem to be.
fn read_mail(mailboxes: [cli.FileOrDash]) -> Mail {
  sizes = mailboxes.map(mailbox => size_if_plain_file(mailbox))
  var text = List.filled(sizes.sum(size => size else 0), u8(0)), ends = List<Size>(), used = 0

  // The system takes longer to provide the memory than to fill it, so all cores ask for some.
  text.parallel_chunks(huge_page_size, (_, edit page) => { page[0] = 0 })
  for i, mailbox in mailboxes {
    start = used
    var rest = if mailbox.path() is some(path) and sizes[i] is some(size) {
      file = io.open(path)
      text.grow_to(used + size, 0)
      used += file.read_at(0, edit text[used..used + size])
      file.into_reader(at: used - start)
    } else {
      io.reader_or_stdin(mailbox.path())
    }

    while rest.next() is some(chunk) {
      text.grow_to(used + chunk.size, 0)
      text[used..used + chunk.size].copy_from(chunk)
      used += chunk.size
    }

    if text[start..used].starts_with(pages.signature) {
      fail Refused { message: "{mailbox.text()} is an archive, and not mail" }
    }

    ends.push(used)
  }

  text.truncate(used)
  Mail.of_files(text, ends)
}

// Any problem with the file is reported when it's opened.
fn size_if_plain_file(mailbox: cli.FileOrDash) -> Size? {
  stat = try (io.stat(try mailbox.path()) catch _ { none })
  if stat.kind == :file { stat.size } else { none }
}

// This keeps a slip such as `-o *.mbox` from destroying mail.
fn is_replaceable(path: Path) -> Bool {
  stat = io.stat(path) else return true
  stat.kind == :file and (stat.size == 0 or has_signature(io.open(path)))
}

// Returns the exit code, which is 1 if there's no occurrence.
fn search(edit archive: Archive, phrase: Phrase, options: Search) -> u8 {
  var totals = Totals {}
  io.with_stdout(print => {
    totals = old_report.search(edit archive, phrase, not options.count, print)
    print(totals.line())
  })

  if totals.originals == 0 { 1 } else { 0 }
}

fn show(edit archive: Archive, numbers: [Int]) {
  message_count = archive.text.message_count()
  if numbers.first_where(number => not (1 <= number <= message_count)) is some(number) {
    fail Refused { message: "there's no message {number}: the archive has {message_count}" }
  }

  wanted = if numbers.is_empty() { List.filled_by(message_count, i => i + 1) } else { copy numbers }
  io.with_stdout(print => {
    for number in wanted {
      message = archive.message(number - 1)
      for start in message.start..message.end by output_chunk_size {
        print(archive.read(start, min(start + output_chunk_size, message.end)))
      }
    }
  })
}

fn with_archive<T: Owned>(
  file: cli.File,
  use: fn(edit Archive) -> T fails Refused | Unreadable | io.Error,
) -> T {
  {
    var archive = Archive.open(Pages.open(io.open(file.path())))
    use(edit archive)
  } catch Unreadable(problem) {
    fail Refused { message: "{file.text()}: {problem.message}" }
  }
}

fn run(command: Command) -> u8 {
  match command {
    :build(options) => build(options)
    :search(file, words, options) => {
      phrase = Phrase.of(system.raw_name_bytes(words.text()))
        else fail Refused { message: "the phrase is empty" }
      return with_archive(file, (edit archive) => search(edit archive, phrase, options))
    }
    :show(file, numbers) => with_archive(file, (edit archive) => show(edit archive, numbers))
  }

  0
}

fn main() -> u8 {
  command = cli.read<Command>("quotes") catch e { return cli.report(e) }
  run(command) catch failure {
    message = match failure {
      Refused(refused) => refused.message
      io.Error(e) => e.unquoted()
    }

    io.report(2, "quotes: {system.unquoted_line(message)}")
  }
}
