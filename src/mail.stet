// The mail that an archive is built from.
import ./borders { borders_in }

const byte_order_mark = "\u{feff}"
const cell_size = 2048
const usual_part_size = 1 << 18

// The messages, joined end to end. Message i lies between `bounds[i]` and `bounds[i + 1]`.
pub type Mail {
  pub readonly text: List<u8> = [],
  pub readonly bounds: List<Size> = [0],
  cells: List<Size> = [],  // The message that has the first byte of each cell of the text.
}

pub fn Mail.new() -> Mail { Mail {} }

// Takes the files, joined end to end, and where each ends. An mbox file is cut into its messages,
// and any other file is one message. Each is kept exactly as it is in the file, with its "From "
// line, so that together they make up the file again.
pub fn Mail.of_files(take text: List<u8>, ends: [Size], part_size: Size = usual_part_size) -> Mail {
  require (ends.last() else 0) == text.size

  var mail = Mail { text }, start = 0
  for end in ends {
    if end == start { continue }
    after_mark = start + mark_size(mail.text[start..end])
    for border in borders_in(mail.text[after_mark..end], part_size) {
      mail.end_message(after_mark + border)
    }

    mail.end_message(end)
    start = end
  }

  mail
}

// Some editors begin a file with a byte-order mark. It belongs to the first message, but has no say
// in how the file is cut or labeled. Returns 0 if there's none.
pub fn mark_size(file: [u8]) -> Size {
  if file.starts_with(byte_order_mark) { byte_order_mark.size } else { 0 }
}

// Only tests call this, to choose their own borders. The commands use `of_files` and `after`.
pub fn Mail.add_message(edit self, message: [u8]) {
  @text.extend(message)
  @end_message(@text.size)
}

// This mail's last messages are exactly the other's.
pub spec fn Mail.ends_with(self, other: Mail) -> Bool {
  (start, skipped) = (@text.size - other.text.size, @bounds.size - other.bounds.size)
  start >= 0
    and skipped >= 0
    and @text[start..] == other.text
    and @bounds[skipped] == start
    and every i in 1..other.bounds.size { @bounds[skipped + i] == start + other.bounds[i] }
}

// Returns this mail after some earlier messages. `ends` says where each of those ends, and `read`
// fills in their text. The text is moved along in its own list, so it's never in memory twice.
pub inline fn Mail.after<E>(take self, ends: [Size], read: fn(edit [u8]) fails E) -> Mail {
  require not @bounds.is_empty()
  claim if succeeds { result.ends_with(old self) }

  (start, size) = (ends.last() else 0, @text.size)
  var mail = Mail { text: take @text }
  mail.text.grow_by(start, 0)
  mail.text.copy_items(0, start, size)
  read(edit mail.text[..start])
  for end in ends { mail.end_message(end) }
  for end in @bounds[1..] { mail.end_message(start + end) }
  mail
}

fn Mail.end_message(edit self, end: Size) {
  @cells.grow_to(end.ceil_div(cell_size), @message_count())
  @bounds.push(end)
}

pub fn Mail.message_count(self) -> Size { @bounds.size - 1 }

// Returns the number of the message that has the byte at `at`, from 0.
pub inline fn Mail.message_at(self, at: Size) -> Size {
  var index = @cells[at / cell_size]
  while @bounds[index + 1] <= at { index += 1 }
  index
}

// These two start to load what `message_at` will read. The second needs the first.
pub inline fn Mail.prefetch_cell(self, at: Size) { @cells.prefetch(at / cell_size) }

pub inline fn Mail.prefetch_bounds(self, at: Size) { @bounds.prefetch(@cells[at / cell_size] + 1) }

// Returns the start and the end of the message that has the byte at `at`.
pub inline fn Mail.message_around(self, at: Size) -> (Size, Size) {
  index = @message_at(at)
  (@bounds[index], @bounds[index + 1])
}
