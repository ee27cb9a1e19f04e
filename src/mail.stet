// The mail that an archive is built from.
import system
import extra/mbox

const chunk_size = 1 << 20
const cell_size = 2048

// The messages, joined end to end. Message i lies between `bounds[i]` and `bounds[i + 1]`.
pub type Mail {
  pub readonly text: List<u8> = [],
  pub readonly bounds: List<Size> = [0],
  cells: List<Size> = [],  // The message that has the first byte of each cell of the text.
}

pub fn Mail.new() -> Mail { Mail {} }

pub fn Mail.add_message(edit self, message: [u8]) {
  @text.extend(message)
  @cells.grow_to(@text.size.ceil_div(cell_size), @message_count())
  @bounds.push(@text.size)
}

// Adds the messages of an mbox file, or any other file as one message. Each is kept exactly as it
// is in the file, with its "From " line, so that together they make up the file again.
pub fn Mail.add_file(edit self, file: [u8]) {
  if file.is_empty() { return }
  var start = 0
  for end in mbox_borders(file) {
    @add_message(file[start..end])
    start = end
  }

  @add_message(file[start..])
}

// Returns each place where one message ends and another starts.
fn mbox_borders(file: [u8]) -> List<Size> {
  var reader = mbox.Reader.new(), chunks = file.chunks(chunk_size), borders = List<Size>()
  reader.max_message_bytes = system.no_limit
  loop {
    message = reader.next(() => chunks.next()?.list()) catch e {
      match e {
        mbox.FormatError(_) => return []
        mbox.TooLargeError(_) => panic("the limit on a message's size was turned off")
      }
    }

    if message is none or reader.offset() == file.size { return borders }
    borders.push(reader.offset())
  }
}

pub fn Mail.message_count(self) -> Size { @bounds.size - 1 }

// Returns the number of the message that has the byte at `at`, from 0.
pub inline fn Mail.message_at(self, at: Size) -> Size {
  var index = @cells[at / cell_size]
  while @bounds[index + 1] <= at { index += 1 }
  index
}

// These two start to load what `message_at` will read. The second needs the first.
pub inline fn Mail.prefetch_cell(self, at: Size) { @cells.prefetch(at / cell_size) }

pub inline fn Mail.prefetch_bounds(self, at: Size) { @bounds.prefetch(@cells[at / cell_size] + 1) }

// Returns the start and the end of the message that has the byte at `at`.
pub inline fn Mail.message_around(self, at: Size) -> (Size, Size) {
  index = @message_at(at)
  (@bounds[index], @bounds[index + 1])
}
