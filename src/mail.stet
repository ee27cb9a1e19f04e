// The mail that an archive is built from.

// The messages, joined end to end. Message i lies between `bounds[i]` and `bounds[i + 1]`.
pub type Mail { pub readonly text: List<u8> = [], pub readonly bounds: List<Size> = [0] }

pub fn Mail.new() -> Mail { Mail {} }

pub fn Mail.add_message(edit self, message: [u8]) {
  @text.extend(message)
  @bounds.push(@text.size)
}

pub fn Mail.message_count(self) -> Size { @bounds.size - 1 }

// Returns the start and the end of the message that has the byte at `at`.
pub fn Mail.message_around(self, at: Size) -> (Size, Size) {
  require at < @text.size

  next = @bounds.partition_point(bound => bound <= at)
  (@bounds[next - 1], @bounds[next])
}
