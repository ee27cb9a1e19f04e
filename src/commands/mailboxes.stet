// Reads the mailboxes that a build or an add is given, and refuses those that aren't mail.
import cli
import io
import /src/mail { Mail }
import /src/pages
import ./opened { is_signature }
import ./refused { Refused }

const huge_page_size = 1 << 21

// Reads the files straight into one list, which is made as large as they seem to be.
pub fn read_mail(mailboxes: [cli.FileOrDash]) -> Mail {
  claim if succeeds { result.text.size > 0 }

  sizes = mailboxes.map(mailbox => size_if_regular_file(mailbox))
  var text = List.filled(sizes.sum(size => size else 0), u8(0)), ends = List<Size>(), used = 0

  // The system takes longer to provide the memory than to fill it, so all cores ask for some.
  text.parallel_chunks(huge_page_size, (_, edit page) => { page[0] = 0 })
  for i, mailbox in mailboxes {
    start = used
    var rest = if mailbox.path() is some(path) and sizes[i] is some(size) {
      file = io.open(path)
      text.grow_to(used + size, 0)
      used += file.read_at(0, edit text[used..used + size])
      file.into_reader(at: used - start)
    } else {
      io.reader_or_stdin(mailbox.path())
    }

    while rest.next() is some(chunk) {
      text.grow_to(used + chunk.size, 0)
      text[used..used + chunk.size].copy_from(chunk)
      used += chunk.size
    }

    if why_not_mail(text[start..used]) is some(reason) {
      fail Refused { message: "{mailbox.text()} {reason}" }
    }

    ends.push(used)
  }

  // This is how a pipe looks if its writer has failed, and the archive may be the only copy.
  if used == 0 {
    fail Refused { message: "there's no mail to store: the input is empty" }
  }

  text.truncate(used)
  Mail.of_files(text, ends)
}

// No search would find the mail in these, and an add can't be undone.
fn why_not_mail(input: [u8]) -> Text? {
  if is_signature(input.first_items(pages.signature.size)) { return "is an archive, and not mail" }
  match input {
    [0x1f, 0x8b, ..] => "is compressed with gzip: unpack it first"
    [0xff, 0xfe, ..] | [0xfe, 0xff, ..] => "is in UTF-16: convert it to UTF-8 first"
    else => none
  }
}

// Any problem with the file is reported when it's opened.
fn size_if_regular_file(mailbox: cli.FileOrDash) -> Size? {
  stat = try (io.stat(try mailbox.path()) catch _ { none })
  if stat.kind == :file { stat.size } else { none }
}
