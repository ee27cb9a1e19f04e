// The mail as it's kept in the archive: the fresh bytes, and the references in the text's order.
//
// After the depth limit and the block size's logarithm, in 8 bytes each, come six columns:
//
//   bounds        where each message starts, and then the size of the text
//   starts        where each reference starts, and then the size of the text
//   directory     how many references start before each block of the text
//   fresh_before  how many fresh bytes come before each place in `starts`
//   sources       where each reference's source starts
//   fresh         the fresh bytes
//
// A reference's size isn't stored. It's the distance to the next one, less the fresh bytes between.
import io
import ./columns { Column }
import /src/mail { Mail }
import ./pages { Pages }
import /src/unreadable { Unreadable }
import /src/pieces { Depth, Reference }

const scan_size = 1 << 17

type BlockBits = Int where 0 <= it < 60

pub type StoredText {
  pub readonly max_depth: Depth,
  pub readonly size: Size,
  block_bits: BlockBits,
  bounds: Column,
  starts: Column,
  directory: Column,
  fresh_before: Column,
  sources: Column,
  fresh: Column,
} where bounds.count > 0

// A reference, or all the fresh text between two. It's a copy of what starts at `source`, which is
// an offset in the fresh bytes if `is_fresh`, and otherwise a position in the text.
pub data Stretch { start: Size, end: Size, source: Size, is_fresh: Bool }

pub fn Stretch.has_offset(self, offset: Size) -> Bool {
  @is_fresh and @source <= offset < @source + (@end - @start)
}

// Opens the columns at `at`, and moves `at` past them.
pub fn StoredText.open(edit pages: Pages, edit at: Size) -> StoredText {
  max_depth = Depth.of(pages.word(at)) else fail Unreadable.damaged
  block_bits = BlockBits.of(pages.word(at + 8)) else fail Unreadable.damaged
  at += 16
  bounds = Column.open(edit pages, edit at)
  starts = Column.open(edit pages, edit at)
  directory = Column.open(edit pages, edit at)
  fresh_before = Column.open(edit pages, edit at)
  sources = Column.open(edit pages, edit at)
  fresh = Column.open(edit pages, edit at)
  if bounds.count == 0 or starts.count != sources.count + 1 { fail Unreadable.damaged }
  size = starts.get(edit pages, sources.count)
  StoredText {
    max_depth,
    size,
    block_bits,
    bounds,
    starts,
    directory,
    fresh_before,
    sources,
    fresh,
  }
}

pub fn StoredText.message_count(self) -> Size { @bounds.count - 1 }

pub fn StoredText.reference_count(self) -> Size { @sources.count }

pub fn StoredText.fresh_size(self) -> Size { @fresh.count }

// A message's position among the others, from 0, and its place in the text.
pub data Message { index: Size, start: Size, end: Size } where start <= end

pub fn StoredText.message(self, edit pages: Pages, index: Size) -> Message {
  require index < @message_count()

  (start, end) = (@bounds.get(edit pages, index), @bounds.get(edit pages, index + 1))
  if not (start <= end <= @size) { fail Unreadable.damaged }
  Message { index, start, end }
}

// Returns the message that has the byte at `at`.
pub fn StoredText.message_at(self, edit pages: Pages, at: Size) -> Message {
  next = @bounds.count_up_to(edit pages, at)
  if not (0 < next < @bounds.count) { fail Unreadable.damaged }
  @message(edit pages, next - 1)
}

pub fn StoredText.reference(self, edit pages: Pages, index: Size) -> Reference {
  (start, source) = (@starts.get(edit pages, index), @sources.get(edit pages, index))
  gap = @fresh_before.get(edit pages, index + 1) - @fresh_before.get(edit pages, index)
  size = @starts.get(edit pages, index + 1) - gap - start
  if gap < 0 or size <= 0 or source + size > start or start + size > @size {
    fail Unreadable.damaged
  }

  Reference { start, source, size }
}

// Returns the stretch that has the byte at `at`.
pub fn StoredText.stretch_at(self, edit pages: Pages, at: Size) -> Stretch {
  block = at >> @block_bits
  (low, high) = (@directory.get(edit pages, block), @directory.get(edit pages, block + 1))
  next = columns.partition_point(low, high, index => @starts.get(edit pages, index) <= at)
  var start = 0, offset = 0
  if next > 0 {
    last = @reference(edit pages, next - 1)
    if at < last.start { fail Unreadable.damaged }
    if at < last.end() {
      return Stretch { start: last.start, end: last.end(), source: last.source, is_fresh: false }
    }

    (start, offset) = (last.end(), @fresh_before.get(edit pages, next - 1))
  }

  end = @starts.get(edit pages, next)
  if at >= end or offset + (end - start) > @fresh.count { fail Unreadable.damaged }
  Stretch { start, end, source: offset, is_fresh: true }
}

// Returns the stretch that has the fresh byte at `offset`.
pub fn StoredText.stretch_at_offset(self, edit pages: Pages, offset: Size) -> Stretch {
  next = @fresh_before.count_up_to(edit pages, offset)
  last_byte = Size.of(@starts.get(edit pages, next) - 1) else fail Unreadable.damaged
  stretch = @stretch_at(edit pages, last_byte)
  if not stretch.has_offset(offset) { fail Unreadable.damaged }
  stretch
}

// Returns the offset of each place where the fresh bytes have `phrase`.
pub fn StoredText.scan_fresh(self, pages: Pages, phrase: [u8]) -> List<Size> {
  scan_chunks(
    0,
    @fresh.count,
    phrase,
    (at, size) => pages.read_uncached(@fresh.locate_bytes(at, size), size),
  )
}

// Returns the position of each place where the text from `start` to `end` has `phrase`.
pub fn StoredText.scan(
  self,
  edit pages: Pages,
  start: Size,
  end: Size,
  phrase: [u8],
) -> List<Size> {
  scan_chunks(start, end, phrase, (at, size) => {
    var chunk = List<u8>()
    @read(edit pages, at, at + size, edit chunk)
    chunk
  })
}

// Finds every occurrence, even those that overlap.
fn scan_chunks<E>(
  start: Size,
  end: Size,
  phrase: [u8],
  read: fn(Size, Size) -> List<u8> fails E,
) -> List<Size> {
  require not phrase.is_empty()

  var found = List<Size>()
  for at in start..end by scan_size {
    // This reads on just far enough for a phrase that starts at the chunk's last byte.
    chunk = read(at, min(scan_size + phrase.size - 1, end - at))
    var from = 0
    while chunk[from..].find_bytes(phrase) is some(distance) {
      found.push(at + from + distance)
      from += distance + 1
    }
  }

  found
}

// Appends the text from `start` to `end`.
pub fn StoredText.read(self, edit pages: Pages, start: Size, end: Size, edit out: List<u8>) {
  @read_within(edit pages, start, end, @max_depth, edit out)
}

fn StoredText.read_within(
  self,
  edit pages: Pages,
  start: Size,
  end: Size,
  depth_left: Depth,
  edit out: List<u8>,
) fails Unreadable | io.Error {
  var at = start
  while at < end {
    stretch = @stretch_at(edit pages, at)
    (source, size) = (stretch.source + (at - stretch.start), min(stretch.end, end) - at)
    if stretch.is_fresh {
      pages.read(@fresh.locate_bytes(source, size), size, edit out)
    } else {
      if depth_left == 0 { fail Unreadable.damaged }
      @read_within(edit pages, source, source + size, depth_left - 1, edit out)
    }

    at += size
  }
}
