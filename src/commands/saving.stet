// Builds and adds. Each writes a whole archive under another name, takes a last look at what it's
// about to replace, and renames the new one over that. Both have their turn from before that look
// until after the rename, so neither can undo another that has succeeded.
import cli
import file_changes
import io
import /src/archive { Archive }
import /src/builder { Built, Division }
import /src/mail { Mail }
import /src/pages
import /src/pieces { Depth }
import ./mailboxes { read_mail }
import ./opened { current, is_signature, with_archive }
import ./refused { Refused }

// A build needs nothing from the old archive, so its turn only begins once the new one is written.
pub fn build(mailboxes: [cli.FileOrDash], depth: Depth, out: cli.File) {
  // A build takes a while, so what it replaces is looked at once the archive has been written.
  claim if succeeds {
    after builder.build returned _ { is_replaceable(out.path()) returned true }
  }

  check_replaceable(out)
  mail = read_mail(mailboxes)
  var turn: io.File? = none
  built = save(mail, depth, out, before_rename: () => {
    // If there's no file at that name, there's no turn to wait for.
    turn = some(take_turn(out.path())) catch io.Error { reason: :missing, .. } { none }
    check_replaceable(out)  // Mail may have been put there meanwhile.
  })

  _ = take turn  // It had to last until after the rename.
  print_summary(mail, built)
}

// Builds the archive again, from its own messages and then the new ones. So an add's turn begins
// before it reads the archive, and it only replaces the very file that it read.
pub fn add(name: cli.File, mailboxes: [cli.FileOrDash]) {
  // The old mail isn't read until the lock has been taken, and what's read is what's stored.
  claim before Archive.mail_with { io.File.lock returned _ }
  claim before builder.build(mail, _, _, _) {
    any Archive.mail_with returned all { all.text == mail.text and all.bounds == mail.bounds }
  }

  // A pipe can only be read once, so a wrong name is refused first.
  check_replaceable(name)
  with_archive(name, (edit opened) => { _ = current(opened, name, "an add") })
  var more = read_mail(mailboxes)

  turn = take_turn(name.path())
  stat = turn.stat()
  (mail, depth) = with_archive(name, (edit opened) => {
    archive = current(opened, name, "an add")
    (archive.mail_with(replace(edit more, Mail.new())), archive.contents.text.max_depth)
  })

  built = save(mail, depth, name, before_rename: () => {
    // Other programs take no turns, so one may have put something else there meanwhile.
    check_replaceable(name)
    if io.stat(name.path()) != stat {
      fail Refused { message: "{name.text()} has changed meanwhile, so no mail was added" }
    }
  })

  print_summary(mail, built)
}

// If `before_rename` fails, whatever is at `out` stays as it is.
fn save(
  mail: Mail,
  depth: Depth,
  out: cli.File,
  before_rename: fn() fails Refused | io.Error,
) -> Built {
  var built = Built { file_size: 0, fresh_size: 0, reference_count: 0, seam_count: 0 }
  file_changes.save_by_writer(out.path(), f: (edit file) => {
    built = builder.build(mail, depth, Division {}, block => file.add(block))

    // The slow sync comes first, so that a build's turn is short, and the last look is fresh.
    file.sync()
    before_rename()
  })

  built
}

// Waits for any other turn at this archive, and keeps the rest out until the result is dropped.
fn take_turn(path: Path) -> io.File {
  loop {
    file = io.open_to_write(path, create: false)  // A lock needs this, though nothing is written.
    file.lock()

    // Whoever had the lock may have put a new file at this name, which has a lock of its own.
    if io.stat(path) is some(stat) and stat.is_same_file(file.stat()) { return file }
  }
}

fn check_replaceable(out: cli.File) {
  if not is_replaceable(out.path()) {
    fail Refused { message: "{out.text()} isn't an archive, so it won't be replaced" }
  }
}

// This keeps a slip such as `-o *.mbox` from destroying mail.
fn is_replaceable(path: Path) -> Bool {
  claim if succeeds and result {
    io.stat(path) returned none or any io.stat(looked_at) returned some(stat) {
      looked_at == path and stat.kind == :file and (stat.size == 0 or is_signature returned true)
    }
  }

  stat = io.stat(path) else return true
  stat.kind == :file and (stat.size == 0 or is_signature(signature_of(io.open(path))))
}

fn signature_of(file: io.File) -> List<u8> { file.read_exact(0, pages.signature.size) else [] }

fn print_summary(mail: Mail, built: Built) {
  io.with_stdout(print => {
    print("{mail.message_count().with_noun("message")} of {mail.text.size.with_noun("byte")}\n")
    print("{built.fresh_size.with_noun("fresh byte")} ")
    print("and {built.reference_count.with_noun("reference")}\n")
    print("{built.seam_count.with_noun("seam")} indexed, ")
    print("in an archive of {built.file_size.with_noun("byte")}\n")
  })
}
