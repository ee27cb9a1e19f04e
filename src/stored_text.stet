// The mail as it's kept in the archive, in pages of fresh bytes and references.
//
// The pages are in segments, since each is written as soon as it's parsed. A directory has the
// number of the page that each cell of the text starts in, and then the number of the last page.
// Cells are sized by the pages, so that the directory doesn't grow with the repeated text.
import io
import ./numbers { Width, bits_for, spare_size, width_for }
import ./pages { Cache, Pages, page_size }
import ./pieces { Depth, Reference }
import ./text_page { Step }
import ./unreadable { Unreadable }

const cells_per_page = 4
const bytes_per_memory = 512  // A read remembers a reference for this many bytes that it returns.

// Text pages are numbered on from `first`, and are the archive's pages from `place` on.
pub data Segment { first: Size, count: Size, place: Size }

pub data StoredText {
  size: Size,
  max_depth: Depth,
  segments: List<Segment>,
  directory: Size,  // Its address.
}

pub fn StoredText.page_count(self) -> Size {
  if @segments.last() is some(last) { last.first + last.count } else { 0 }
}

// The segments have these pages of text in order, and the archive's contents have the segments.
pub spec fn are_placed(segments: [Segment], pages: [u8], contents: [u8]) -> Bool {
  last = segments.last() else return pages.size == 0
  before = last.first * page_size
  pages.size == before + last.count * page_size
    and appears_at(contents, pages[before..], last.place * page_size)
    and are_placed(segments[..segments.size - 1], pages[..before], contents)
}

pub proof fn staying_placed(segments: [Segment], pages: [u8], contents: [u8], longer: [u8]) {
  require are_placed(segments, pages, contents), contents.is_prefix_of(longer)
  claim are_placed(segments, pages, longer)

  if segments.last() is some(last) {
    staying_placed(segments[..segments.size - 1], pages[..last.first * page_size], contents, longer)
  }
}

// Returns which of the archive's pages a text page is.
pub fn StoredText.place_of(self, page: Size) -> Size {
  segment = @segment_of(page)
  segment.place + (page - segment.first)
}

// Returns the first text page after this one that isn't in the same segment.
pub fn StoredText.segment_end(self, page: Size) -> Size {
  segment = @segment_of(page)
  segment.first + segment.count
}

inline fn StoredText.segment_of(self, page: Size) -> Segment {
  next = @segments.partition_point(segment => segment.first <= page)
  if next == 0 or page >= @page_count() { fail Unreadable.damaged }
  @segments[next - 1]
}

fn cell_bits(text_size: Size, page_count: Size) -> Int {
  bits_for(text_size / (page_count * cells_per_page + 1))
}

// Returns the directory for pages that start at these positions.
pub fn directory_of(starts: [Size], text_size: Size) -> List<u8> {
  (bits, width) = (cell_bits(text_size, starts.size), width_for(starts.size))
  var out = List<u8>(), page = 0
  for cell in 0..(text_size >> bits) + 2 {
    while page + 1 < starts.size and starts[page + 1] <= cell << bits { page += 1 }
    numbers.append(edit out, page, width)
  }

  out
}

// Reads the text. Each core needs its own, since it keeps the pages that it has checked.
pub type TextReader {
  pages: read Pages,
  text: read StoredText,
  cell_bits: Int,
  width: Width,
  directory: Cache,
  cache: Cache,
  waiting: List<Reference> = [],
}

// `max_cached` is in pages.
pub fn TextReader.new(pages: Pages, text: StoredText, max_cached: Size) -> TextReader {
  TextReader {
    pages,
    text,
    cell_bits: cell_bits(text.size, text.page_count()),
    width: width_for(text.page_count()),
    directory: Cache.new(max_cached),
    cache: Cache.new(max_cached),
  }
}

inline fn TextReader.page(edit self, number: Size) -> edit [u8] fails Unreadable | io.Error {
  @cache.view(@pages, @text.place_of(number) * page_size, page_size)
}

pub fn TextReader.page_start(edit self, number: Size) -> Size { text_page.start_of(@page(number)) }

// Returns the number of the page that has the byte at `at`.
fn TextReader.page_at(edit self, at: Size) -> Size {
  if at >= @text.size { fail Unreadable.damaged }
  entries = @directory.view(@pages, @text.directory + (at >> @cell_bits) * @width, 2 * @width)
  var low = numbers.load(entries, 0, @width), high = numbers.load(entries, @width, @width)
  while low < high {
    middle = (low + high + 1) / 2
    if @page_start(middle) <= at { low = middle } else { high = middle - 1 }
  }

  low
}

// Returns the step whose run or reference has the byte at `at`.
pub fn TextReader.step_at(edit self, at: Size) -> Step {
  number = @page_at(at)
  page = @page(number)
  var step = Step.first(page)
  if at < step.start { fail Unreadable.damaged }
  while step.end() <= at { step.next(page) }
  step
}

pub fn TextReader.bytes(edit self, start: Size, end: Size) -> List<u8> {
  var out = List.filled(end - start, u8(0))
  @read(start, edit out)
  out
}

// Fills `into` with the text from `start` on.
pub fn TextReader.read(edit self, start: Size, edit into: [u8]) {
  if start + into.size > @text.size { fail Unreadable.damaged }
  if into.is_empty() { return }
  var followed =
    List.filled(into.size / bytes_per_memory, Reference { start: 0, source: 0, size: 0 })
  @read_within(start, edit into, @text.max_depth, edit followed)
}

// `followed` remembers references to text before `start` that have been copied to `into` already.
fn TextReader.read_within(
  edit self,
  start: Size,
  edit into: [u8],
  depth_left: Depth,
  edit followed: [Reference],
) fails Unreadable | io.Error {
  var at = start, number = @page_at(start)
  while at < start + into.size {
    // Following a reference may push the page out of the cache, so they wait until it's been read.
    first = @waiting.size
    at = read_page(
      @cache.view(@pages, @text.place_of(number) * page_size, page_size),
      at,
      start,
      edit into,
      edit @waiting,
    )
    for i in first..@waiting.size {
      Reference { start: target, source, size } = @waiting[i]
      if source >= start {
        into.copy_items(source - start, target - start, size)
        continue
      }

      // Signatures and the like are wanted again and again.
      slot = Int((u64(source) *% 0x9e37_79b9_7f4a_7c15).mul_high(u64(followed.size)))
      if followed.get(slot) is some(earlier) and earlier.source == source and earlier.size >= size {
        into.copy_items(earlier.start - start, target - start, size)
        continue
      }

      if depth_left == 0 { fail Unreadable.damaged }
      @read_within(
        source,
        edit into[target - start..target - start + size],
        depth_left - 1,
        edit followed[..0],
      )
      if not followed.is_empty() { followed[slot] = Reference { start: target, source, size } }
    }

    @waiting.truncate(first)
    number += 1
  }
}

// Copies a page's fresh bytes from `from` on to their places in `into`, which is for the text at
// `start`, and appends the references for the gaps. Returns how far in the text it got.
inline fn read_page(
  page: [u8],
  from: Size,
  start: Size,
  edit into: [u8],
  edit gaps: List<Reference>,
) -> Size {
  end = start + into.size
  var step = Step.first(page), at = from
  if step.start > at { fail Unreadable.damaged }
  while step.end() <= at and not step.is_last { step.next(page) }
  loop {
    middle = step.middle()
    if at < middle {
      (offset, size) = (step.run_start + (at - step.start), min(middle, end) - at)
      into[at - start..at - start + size].copy_from(page[offset..offset + size])
      at += size
    }

    if at < min(step.end(), end) {
      if not (step.size <= step.distance <= middle) { fail Unreadable.damaged }
      size = min(step.end(), end) - at
      gaps.push(Reference { start: at, source: at - step.distance, size })
      at += size
    }

    if at == end or step.is_last { return at }
    step.next(page)
  }
}
