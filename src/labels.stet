// What a search shows of other people's text.
import printf
import ./buffer { Buffer }
import ./headers
import ./mail { mark_size }

const field_size = 80  // The most bytes that are shown of a header's field.

// The most that a date and an author can take, if each byte is replaced by a longer character.
pub const max_size = 2 * (3 * field_size + " · …".size)

// Appends a message's date, author and subject, each after a separator unless it's empty. Returns
// the size of the first two.
pub fn write(edit out: Buffer, message: [u8]) -> Size {
  (start, summary) = (out.size, headers.summarize(without_padding(message)))
  add_field(edit out, summary.date)
  add_field(edit out, summary.author)
  size = out.size - start
  add_field(edit out, summary.subject)
  size
}

// A file may begin with a byte-order mark, and an mbox may then have blank lines, which don't end a
// header. Only a file's first message can begin with either, since the others begin with "From ".
fn without_padding(message: [u8]) -> [u8] {
  unmarked = message[mark_size(message)..]
  rest = unmarked.trim_start()
  if rest.starts_with("From ") { rest } else { unmarked }
}

fn add_field(edit out: Buffer, field: [u8]) {
  if field.is_empty() { return }
  out.add(" · ")
  if field.size <= field_size { return add_printable(edit out, field) }
  add_printable(edit out, field[..field_size].trim_partial_char())
  out.add("…")
}

const printable_ascii = ascii_set_where(c => c is ' '..='~')

// Anyone could write to the list, so nothing that they wrote may control the terminal.
pub inline fn add_printable(edit out: Buffer, bytes: [u8]) {
  if bytes.skip(0, printable_ascii) == bytes.size {
    out.add(bytes)
  } else {
    out.add(printable(bytes))
  }
}

fn printable(bytes: [u8]) -> Text {
  printf.replace_control_chars(bytes.utf8_lossy().replace("\t", " ").replace("\n", "↵"))
}
