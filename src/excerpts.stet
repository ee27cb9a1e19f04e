// What a search shows of an original: its words in brackets, with what's near them on their first
// and last lines.
import ./buffer { Buffer }
import ./labels { add_printable }
import ./stored_text { TextReader }
import ./unreadable { Unreadable }

pub const context_size = 60  // The most bytes that are shown on each side of the words.

// The `size` bytes at `at` in the text, which are `offset` bytes into a message of `message_size`.
pub data Stretch { at: Size, size: Size, offset: Size, message_size: Size }

// As much of the text on each side as is already at hand, which may save reading it. If those reach
// a newline that they don't include, the flags may say so.
pub data Nearby {
  before: [u8] = [],
  after: [u8] = [],
  starts_line: Bool = false,
  ends_line: Bool = false,
}

// The words, and how they're shown. A plain search works that out just once for all its originals.
pub type Highlight { words: List<u8> = [], shown: Buffer = Buffer.new() }

pub fn Highlight.new() -> Highlight { Highlight {} }

pub fn Highlight.set(edit self, take words: List<u8>) {
  @shown.truncate(0)
  @shown.add("[")
  add_printable(edit @shown, words)
  @shown.add("]")
  @words = words
}

// Appends the excerpt for the words in a stretch of the text.
pub inline fn add_excerpt(
  edit out: Buffer,
  edit text: TextReader,
  highlight: Highlight,
  stretch: Stretch,
  nearby: Nearby = Nearby {},
) {
  Stretch { at, size, offset, message_size } = stretch
  if offset > 0 and splits_line_end(edit text, nearby.before, at, highlight.words) {
    add_before(edit out, edit text, at - 1, offset - 1, Nearby {})
  } else {
    add_before(edit out, edit text, at, offset, nearby)
  }

  out.add_part(highlight.shown, 0, highlight.shown.size)
  if highlight.words.last() != '\n' {
    add_after(edit out, edit text, at + size, message_size - offset - size, nearby)
  }
}

// Appends what's just before `at` on its line. Its message has `room` bytes before it.
inline fn add_before(
  edit out: Buffer,
  edit text: TextReader,
  at: Size,
  room: Size,
  nearby: Nearby,
) {
  size = min(context_size, room)
  known = nearby.before.last_items(size)
  if known.find_last('\n') is some(newline) { return add_printable(edit out, known[newline + 1..]) }
  if known.size < size and nearby.starts_line { return add_printable(edit out, known) }

  var buffer = [u8(0); context_size]
  edit before = buffer[..size]
  text.read(at - size, edit before[..size - known.size])
  before[size - known.size..].copy_from(known)
  if before.find_last('\n') is some(newline) {
    add_printable(edit out, before[newline + 1..])
  } else if size == room {
    add_printable(edit out, before)
  } else {
    out.add("…")
    add_printable(edit out, before[before.find_where(byte => not is_continuation(byte)) else 0..])
  }
}

// Appends what's on its line from `at` on. Its message has `room` more bytes.
inline fn add_after(edit out: Buffer, edit text: TextReader, at: Int, room: Size, nearby: Nearby) {
  size = min(context_size, room)
  known = nearby.after.first_items(size)
  line_end = known.find_or_end('\n')
  if line_end < known.size or (known.size < size and nearby.ends_line) {
    return add_printable(edit out, known[..line_end].trim_end())
  }

  var buffer = [u8(0); context_size]
  edit after = buffer[..size]
  after[..known.size].copy_from(known)
  rest = Size.of(at + known.size) else fail Unreadable.damaged
  text.read(rest, edit after[known.size..])
  if after.has('\n') or size == room or splits_line_end(edit text, after, at + size, []) {
    add_printable(edit out, after.cut('\n').0.trim_end())
  } else {
    add_printable(edit out, after.trim_partial_char())
    out.add("…")
  }
}

// Whether `at` is between the CR and the LF that end a line. That CR isn't part of the line, though
// a cut there would make it seem so. `before` and `after` are what's known on each side, and the
// text is only read if they leave the answer open.
inline fn splits_line_end(edit text: TextReader, before: [u8], at: Size, after: [u8]) -> Bool {
  if after.first() is some(byte) and byte != '\n' { return false }
  (before.last() else text.bytes(at - 1, at)[0]) == '\r'
    and (after.first() else text.bytes(at, at + 1)[0]) == '\n'
}

// Whether a byte of UTF-8 is in the middle of a character.
fn is_continuation(byte: u8) -> Bool { (byte & 0xc0) == 0x80 }
