// The command line. Only this module and those in commands/ name files or print.
import cli
import cores
import file_changes
import io
import system
import ./archive { Archive, Phrase }
import ./buffer { Buffer }
import ./builder
import ./commands/mailboxes { read_mail }
import ./commands/opened { Opened, current, with_archive }
import ./commands/refused { Refused }
import ./commands/saving
import ./commands/sharing { next_part, print_part, with_own_handle }
import ./commands/showing
import ./format1/report as old_report
import ./keyword { Keyword, TooCommon }
import ./loose_report
import ./occurrences { Occurrences }
import ./originals { Plan }
import ./pieces { Depth }
import ./report { Totals }
import ./trees { Trees }
import ./words { LoosePhrase }

// The only file that's ever written is the archive. It's replaced whole, and only after a look has
// shown that nothing else is there.
claim never uses files except [
  files.read,
  file_changes.save_by_writer,
  file_changes.Writer.add,
  file_changes.Writer.sync,
  io.open_to_write,
  io.File.lock,
]

// An archive is opened like that only to lock it, and no file is ever made by doing so.
claim before io.open_to_write(_, creates, _) { not creates }

claim before file_changes.save_by_writer(path: out) {
  last saving.is_replaceable(out) returned true
}

// A run that's given no mail doesn't even begin a save, and no archive is ever made of nothing.
claim before file_changes.save_by_writer {
  any read_mail returned mail { mail.text.size > 0 }
}

claim before builder.build(mail, _, _, _) { mail.text.size > 0 }

const output_block_size = 1 << 16

// Starting the other cores takes about as long as looking at this many pages and joints.
const min_shared_work = 500

// A loose search reads the text in parts of this size.
const text_part_size = 1 << 24
const text_cached_pages = 4096

const parents_per_part = 1 << 12

// Stores a mailing list so that a phrase can be followed from where it was first written to every
// later quotation.
type Command =
  | build(Build)  // make an archive from mbox files or single messages, oldest first
  | add(archive: cli.File, mailbox: Mailboxes)  // put more mail after what an archive has
  | search(archive: cli.File, phrase: cli.AnyText, Search)  // print each original with its repeats
  | show(archive: cli.File, messages: List<Int>)  // print these messages, counting from 1, or all

data Build {
  mailboxes: Mailboxes,
  out: cli.File,      // the archive to write
  depth: Depth = 16,  // the longest chain of references to allow, from 0 to 255
}

data Search {
  count: Bool,  // print only the totals
  loose: Bool,  // ignore capitals, spacing, line breaks and quotation marks
}

type Mailboxes = List<cli.FileOrDash> where it.size > 0

Command is cli.Cli

Build is cli.Cli {
  mailboxes as "MAILBOX", out as "-o --out ARCHIVE", depth as "-d --depth N"
}

Search is cli.Cli { count as "-c --count" }

// Returns the exit code.
fn search(edit opened: Opened, path: Path, phrase: Phrase, options: Search) -> u8 {
  var totals = Totals {}
  io.with_stdout(print => {
    totals = match edit opened {
      :current(archive) => print_trees(archive, path, phrase, not options.count, print)
      :format1(archive) => old_report.search(edit archive, phrase, not options.count, print)
    }

    print(totals.line())
  })

  totals.exit_code()
}

fn print_trees(
  archive: Archive,
  path: Path,
  phrase: Phrase,
  draws: Bool,
  print: fn([u8]) fails io.Error,
) -> Totals {
  plan = Plan.new(archive, phrase)
  if plan.work() < min_shared_work {
    forest = report.Search { archive, phrase, plan, draws }.follow(0, plan.page_count)
    print_in_blocks(forest.trees, print)
    return Totals.of(forest)
  }

  cores.fold(
    plan.parts(),
    if draws { :in_order } else { :any_order },
    Totals {},
    ((first, end)) => with_own_handle(archive, path, own => {
      forest = report.Search { archive: own, phrase, plan, draws }.follow(first, end)
      var out = Buffer.new()
      forest.trees.draw(edit out, _ => {})
      (Totals.of(forest), out.into_list())
    }),
    (edit totals, take part) => {
      totals.add(part.0)
      print_part(part.1)
    },
  )
}

fn print_in_blocks(trees: Trees, print: fn([u8]) fails io.Error) {
  var out = Buffer.new()
  trees.draw(edit out, (edit lines) => {
    if lines.size >= output_block_size {
      print(lines.contents())
      lines.truncate(0)
    }
  })

  print(out.contents())
}

// Returns the exit code.
fn search_loosely(opened: Opened, file: cli.File, phrase: LoosePhrase, options: Search) -> u8 {
  archive = current(opened, file, "a loose search")
  found = find_loosely(archive, file.path(), phrase)
  parents = parents_of(archive, file.path(), phrase, found)
  totals = Totals { originals: parents.count(parent => parent is none), occurrences: parents.size }
  io.with_stdout(print => {
    if not options.count {
      print_in_blocks(loose_report.trees_of(archive, phrase, found, parents), print)
    }

    print(totals.line())
  })

  totals.exit_code()
}

fn find_loosely(archive: Archive, path: Path, phrase: LoosePhrase) -> Occurrences {
  (key, end) = (Keyword.of(phrase), archive.contents.text.size)
  places = some(places_of(archive, path, key)) catch TooCommon(_) { none }
  (found, _) = cores.fold_stream(
    Size(0),
    (edit at) => next_part(edit at, end, text_part_size),
    :in_order,
    Occurrences.new(),
    part => with_own_handle(archive, path, own => {
      var text = own.text_reader(text_cached_pages), more = Occurrences.new()
      spans = if places is some(all) { key.spans(edit text, all, part) } else { [part] }
      for span in spans { more.search(edit text, phrase, span) }
      more
    }),
    (edit earlier, take more) => earlier.append(more),
  )

  found
}

// Returns them in order.
fn places_of(archive: Archive, path: Path, key: Keyword) -> List<Size> {
  (plan, limit) = (Plan.in_any_case(archive, key.word), keyword.max_places(archive))
  var places = cores.fold(
    plan.parts(),
    :any_order,
    List<Size>(),
    ((first, end)) => with_own_handle(
      archive,
      path,
      own => key.places(own, plan, first, end, limit),
    ),
    (edit all, take more) => {
      all.append(more)
      if all.size > limit { fail TooCommon {} }
    },
  )

  places.sort_by_int(at => at)
  places
}

fn parents_of(
  archive: Archive,
  path: Path,
  phrase: LoosePhrase,
  found: Occurrences,
) -> List<Size?> {
  (parents, _) = cores.fold_stream(
    Size(0),
    (edit index) => next_part(edit index, found.list.size, parents_per_part),
    :in_order,
    List<Size?>(),
    part => with_own_handle(archive, path, own => {
      var text = own.text_reader(16)
      List.filled_by(part.end - part.start, i => found.parent_of(edit text, phrase, part.start + i))
    }),
    (edit earlier, take more) => earlier.append(more),
  )

  parents
}

fn run(command: Command) -> u8 {
  match command {
    :build(options) => saving.build(options.mailboxes, options.depth, options.out)
    :add(file, mailboxes) => saving.add(file, mailboxes)
    :search(file, words, options) if options.loose => {
      phrase = LoosePhrase.of(system.raw_name_bytes(words.text()))
        else fail Refused { message: "the phrase is empty" }
      return with_archive(file, (edit opened) => search_loosely(opened, file, phrase, options))
    }
    :search(file, words, options) => {
      phrase = Phrase.of(system.raw_name_bytes(words.text()))
        else fail Refused { message: "the phrase is empty" }
      return with_archive(file, (edit opened) => search(edit opened, file.path(), phrase, options))
    }
    :show(file, numbers) => showing.show(file, numbers)
  }

  0
}

fn main() -> u8 {
  command = cli.read<Command>("quotes") catch e { return cli.report(e) }
  run(command) catch failure {
    message = match failure {
      Refused(refused) => refused.message
      io.Error(e) => e.unquoted()
    }

    io.report(2, "quotes: {system.unquoted_line(message)}")
  }
}
