// The command line. Only this module and those in commands/ name files or print.
import cli
import file_changes
import io
import system
import ./builder
import ./commands/mailboxes { read_mail }
import ./commands/refused { Refused }
import ./commands/saving
import ./commands/searching { Query }
import ./commands/showing
import ./pieces { Depth }

// The only file that's ever written is the archive. It's replaced whole, and only after a look has
// shown that nothing else is there.
claim never uses files except [
  files.read,
  file_changes.save_by_writer,
  file_changes.Writer.add,
  file_changes.Writer.sync,
  io.open_to_write,
  io.File.lock,
]

// An archive is opened like that only to lock it, and no file is ever made by doing so.
claim before io.open_to_write(_, creates, _) { not creates }

claim before file_changes.save_by_writer(path: out) {
  last saving.is_replaceable(out) returned true
}

// A run that's given no mail doesn't even begin a save, and no archive is ever made of nothing.
claim before file_changes.save_by_writer {
  any read_mail returned mail { mail.text.size > 0 }
}

claim before builder.build(mail, _, _, _) { mail.text.size > 0 }

// Stores a mailing list so that a phrase can be followed from where it was first written to every
// later quotation.
type Command =
  | build(Build)  // make an archive from mbox files or single messages, oldest first
  | add(archive: cli.File, mailbox: Mailboxes)  // put more mail after what an archive has
  | search(archive: cli.File, phrase: cli.AnyText, Search)  // print each original with its repeats
  | show(archive: cli.File, messages: List<Int>)  // print these messages, counting from 1, or all

data Build {
  mailboxes: Mailboxes,
  out: cli.File,      // the archive to write
  depth: Depth = 16,  // the longest chain of references to allow, from 0 to 255
}

data Search {
  count: Bool,  // print only the totals
  loose: Bool,  // ignore capitals, spacing, line breaks and quotation marks
}

type Mailboxes = List<cli.FileOrDash> where it.size > 0

Command is cli.Cli

Build is cli.Cli {
  mailboxes as "MAILBOX", out as "-o --out ARCHIVE", depth as "-d --depth N"
}

Search is cli.Cli { count as "-c --count" }

fn run(command: Command) -> u8 {
  match command {
    :build(options) => saving.build(options.mailboxes, options.depth, options.out)
    :add(file, mailboxes) => saving.add(file, mailboxes)
    :search(file, words, options) => {
      query = Query.of(system.raw_name_bytes(words.text()), is_loose: options.loose)
      return searching.search(file, query, draws: not options.count)
    }
    :show(file, numbers) => showing.show(file, numbers)
  }

  0
}

fn main() -> u8 {
  command = cli.read<Command>("quotes") catch e { return cli.report(e) }
  run(command) catch failure {
    message = match failure {
      Refused(refused) => refused.message
      io.Error(e) => e.unquoted()
    }

    io.report(2, "quotes: {system.unquoted_line(message)}")
  }
}
