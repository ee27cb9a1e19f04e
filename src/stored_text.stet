// The mail as it's kept in the archive, in pages of fresh bytes and references.
//
// The pages are in segments, since each is written as soon as it's parsed. A directory has the
// number of the page that each cell of the text starts in, and then the number of the last page.
// Cells are sized by the pages, so that the directory doesn't grow with the repeated text.
part proofs/stored_text

import io
import ./mail { Mail }
import ./numbers { Width, bits_for, spare_size, width_for }
import ./pages { Cache, Pages, page_of, page_size }
import ./pieces { Depth, Reference, repeats }
import ./text_page { Step, is_sound }
import ./unreadable { Unreadable }

const cells_per_page = 4
const bytes_per_memory = 512  // A read remembers a reference for this many bytes that it returns.

// Text pages are numbered on from `first`, and are the archive's pages from `place` on.
pub data Segment { first: Size, count: Size, place: Size }

pub data StoredText {
  size: Size,
  max_depth: Depth,
  segments: List<Segment>,
  directory: Size,  // Its address.
}

pub fn StoredText.page_count(self) -> Size {
  if @segments.last() is some(last) { last.first + last.count } else { 0 }
}

// Each segment's pages are numbered on from those of the one before.
pub spec fn are_numbered(segments: [Segment]) -> Bool {
  every i, segment in segments {
    segment.first == if i == 0 { 0 } else { segments[i - 1].first + segments[i - 1].count }
  }
}

// The segments have these pages of text in order, and the archive's contents have the segments.
pub spec fn are_placed(segments: [Segment], pages: [u8], contents: [u8]) -> Bool {
  last = segments.last() else return pages.size == 0
  before = last.first * page_size
  pages.size == before + last.count * page_size
    and appears_at(contents, pages[before..], last.place * page_size)
    and are_placed(segments[..segments.size - 1], pages[..before], contents)
}

// Returns which of the archive's pages a text page is.
pub fn StoredText.place_of(self, page: Size) -> Size {
  segment = @segment_of(page)
  segment.place + (page - segment.first)
}

// Each page of this text, where the file has it, can be read for the mail.
pub spec fn StoredText.is_of(self, file: [u8], mail: Mail) -> Bool {
  every page: Size {
    if @place_of(page) returns place { is_sound(page_of(file, place), mail) }
  }
}

// Returns the first text page after this one that isn't in the same segment.
pub fn StoredText.segment_end(self, page: Size) -> Size {
  segment = @segment_of(page)
  segment.first + segment.count
}

inline fn StoredText.segment_of(self, page: Size) -> Segment {
  next = @segments.partition_point(segment => segment.first <= page)
  if next == 0 or page >= @page_count() { fail Unreadable.damaged }
  @segments[next - 1]
}

fn cell_bits(text_size: Size, page_count: Size) -> Int {
  bits_for(text_size / (page_count * cells_per_page + 1))
}

// Returns the directory for pages that start at these positions.
pub fn directory_of(starts: [Size], text_size: Size) -> List<u8> {
  (bits, width) = (cell_bits(text_size, starts.size), width_for(starts.size))
  var out = List<u8>(), page = 0
  for cell in 0..(text_size >> bits) + 2 {
    while page + 1 < starts.size and starts[page + 1] <= cell << bits { page += 1 }
    numbers.append(edit out, page, width)
  }

  out
}

// Reads the text. Each core needs its own, since it keeps the pages that it has checked.
pub type TextReader {
  pages: read Pages,
  text: read StoredText,
  cell_bits: Int,
  width: Width,
  directory: Cache,
  cache: Cache,
  waiting: List<Reference> = [],
}

// The reader's file has this mail's pages, and it has cached nothing else. Nothing is asked of the
// directory, since each page says where it is.
pub spec fn TextReader.is_for(self, file: List<u8>, mail: Mail) -> Bool {
  @text.is_of(file, mail) and @cache.agrees_with(file)
}

// `max_cached` is in pages.
pub fn TextReader.new(pages: Pages, text: StoredText, max_cached: Size) -> TextReader {
  claim every file: List<u8> {
    every mail: Mail {
      if text.is_of(file, mail) { result.is_for(file, mail) }
    }
  }

  TextReader {
    pages,
    text,
    cell_bits: cell_bits(text.size, text.page_count()),
    width: width_for(text.page_count()),
    directory: Cache.new(max_cached),
    cache: Cache.new(max_cached),
  }
}

pub fn TextReader.size(self) -> Size { @text.size }

inline fn TextReader.page(edit self, number: Size) -> edit [u8] fails Unreadable | io.Error {
  @cache.view(@pages, @text.place_of(number) * page_size, page_size)
}

pub fn TextReader.page_start(edit self, number: Size) -> Size {
  claim every file: List<u8> {
    if succeeds and @pages.come_from(file) and (old @cache).agrees_with(file) {
      @cache.agrees_with(file)
    }
  }

  text_page.start_of(@page(number))
}

// Returns the number of the page that has the byte at `at`.
fn TextReader.page_at(edit self, at: Size) -> Size {
  claim every file: List<u8> {
    if succeeds and @pages.come_from(file) and (old @cache).agrees_with(file) {
      @cache.agrees_with(file)
    }
  }

  if at >= @text.size { fail Unreadable.damaged }
  entries = @directory.view(@pages, @text.directory + (at >> @cell_bits) * @width, 2 * @width)
  var low = numbers.load(entries, 0, @width), high = numbers.load(entries, @width, @width)
  while low < high {
    middle = (low + high + 1) / 2
    if @page_start(middle) <= at { low = middle } else { high = middle - 1 }
  }

  low
}

// Returns the step whose run or reference has the byte at `at`.
pub fn TextReader.step_at(edit self, at: Size) -> Step {
  // The step has that byte, and gives its true message.
  claim every file: List<u8> {
    every mail: Mail {
      if succeeds and @pages.come_from(file) and (old self).is_for(file, mail) {
        result.start <= at < result.end()
          and mail.bounds.get(result.message) == result.message_start
          and result.message_start <= at < (mail.bounds.get(result.message + 1) else 0)
          and @is_for(file, mail)
      }
    }
  }

  number = @page_at(at)
  page = @page(number)
  var step = Step.first(page)
  if at < step.start { fail Unreadable.damaged }
  while step.end() <= at {
    invariant step.start <= at
    invariant every mail: Mail {
      if is_sound(page, mail) { step.is_in(page) }
    }

    step.next(page)
  }

  prove every mail: Mail {
    if is_sound(page, mail) { step.is_true_to(page, mail) }
  } by {
    text_page.steps_are_true(step, page, mail)
  }

  step
}

pub fn TextReader.bytes(edit self, start: Size, end: Size) -> List<u8> {
  claim if succeeds { result.size == end - start }
  claim every file: List<u8> {
    every mail: Mail {
      if succeeds and @pages.come_from(file) and (old self).is_for(file, mail) {
        has_text(result, start, mail, start, start + result.size) and @is_for(file, mail)
      }
    }
  }

  var out = List.filled(end - start, u8(0))
  @read(start, edit out)
  out
}

// Fills `into` with the text from `start` on.
pub fn TextReader.read(edit self, start: Size, edit into: [u8]) {
  claim never uses files except [files.read]

  // A read that succeeds gives the mail's own bytes.
  claim every file: List<u8> {
    every mail: Mail {
      if succeeds and @pages.come_from(file) and (old self).is_for(file, mail) {
        has_text(into, start, mail, start, start + into.size) and @is_for(file, mail)
      }
    }
  }

  if start + into.size > @text.size { fail Unreadable.damaged }
  if into.is_empty() { return }
  var followed =
    List.filled(into.size / bytes_per_memory, Reference { start: 0, source: 0, size: 0 })
  @read_within(start, edit into, @text.max_depth, edit followed)
}

// `bytes` is for the text at `start`, and has the mail's own byte at this position.
pub spec fn has_byte(bytes: [u8], start: Int, mail: Mail, at: Int) -> Bool {
  0 <= at - start < bytes.size and 0 <= at < mail.text.size and bytes[at - start] == mail.text[at]
}

pub spec fn has_text(bytes: [u8], start: Int, mail: Mail, from: Int, to: Int) -> Bool {
  every at in from..to { has_byte(bytes, start, mail, at) }
}

// `followed` remembers references to text before `start` that have been copied to `into` already.
fn TextReader.read_within(
  edit self,
  start: Size,
  edit into: [u8],
  depth_left: Depth,
  edit followed: [Reference],
) fails Unreadable | io.Error {
  proved require every reference in followed { reference.size == 0 }
  claim if succeeds { @waiting == old @waiting }
  claim every file: List<u8> {
    every mail: Mail {
      if succeeds and @pages.come_from(file) and (old self).is_for(file, mail) {
        has_text(into, start, mail, start, start + into.size) and @cache.agrees_with(file)
      }
    }
  }

  var at = start, number = @page_at(start)
  while at < start + into.size {
    invariant start <= at and @waiting == old @waiting
    invariant every file: List<u8> {
      every mail: Mail {
        if @pages.come_from(file) and (old self).is_for(file, mail) {
          @cache.agrees_with(file)
            and has_text(into, start, mail, start, at)
            and are_done(followed, mail, start, at)
        }
      }
    }

    // Following a reference may push the page out of the cache, so they wait until it's been read.
    first = @waiting.size
    at = @read_page(number, at, start, edit into)
    spec waiting = @waiting
    spec gaps = @waiting[first..]
    for i in first..@waiting.size {
      spec done = if i < waiting.size { waiting[i].start } else { at }

      invariant @waiting == waiting
      invariant every file: List<u8> {
        every mail: Mail {
          if @pages.come_from(file) and (old self).is_for(file, mail) {
            @cache.agrees_with(file)
              and has_all_but(gaps[i - first..], into, start, mail, at)
              and are_done(followed, mail, start, done)
          }
        }
      }

      Reference { start: target, source, size } = @waiting[i]
      if source >= start {
        into.copy_items(source - start, target - start, size)
        continue
      }

      // Signatures and the like are wanted again and again.
      slot = Int((u64(source) *% 0x9e37_79b9_7f4a_7c15).mul_high(u64(followed.size)))
      if followed.get(slot) is some(earlier) and earlier.source == source and earlier.size >= size {
        into.copy_items(earlier.start - start, target - start, size)
        continue
      }

      if depth_left == 0 { fail Unreadable.damaged }
      @read_within(
        source,
        edit into[target - start..target - start + size],
        depth_left - 1,
        edit followed[..0],
      )
      if not followed.is_empty() { followed[slot] = Reference { start: target, source, size } }
    }

    @waiting.truncate(first)
    number += 1
  }
}

inline fn TextReader.read_page(
  edit self,
  number: Size,
  from: Size,
  start: Size,
  edit into: [u8],
) -> Size fails Unreadable | io.Error {
  proved require start <= from < start + into.size
  claim if succeeds {
    from <= result <= start + into.size
      and (old @waiting).is_prefix_of(@waiting)
      and lie_between(@waiting[old @waiting.size..], from, result)
  }

  claim every file: List<u8> {
    every mail: Mail {
      if succeeds
          and @pages.come_from(file)
          and (old self).is_for(file, mail)
          and has_text(old into, start, mail, start, from) {
        @cache.agrees_with(file)
          and has_all_but(@waiting[old @waiting.size..], into, start, mail, result)
      }
    }
  }

  place = @text.place_of(number)
  page = @cache.view(@pages, place * page_size, page_size)
  copy_fresh(page, from, start, edit into, edit @waiting)
}

// Copies a page's fresh bytes from `from` on to their places in `into`, which is for the text at
// `start`, and appends the references for the gaps. Returns how far in the text it got.
inline fn copy_fresh(
  page: [u8],
  from: Size,
  start: Size,
  edit into: [u8],
  edit gaps: List<Reference>,
) -> Size {
  proved require start <= from < start + into.size
  claim if succeeds {
    from <= result <= start + into.size
      and (old gaps).is_prefix_of(gaps)
      and lie_between(gaps[old gaps.size..], from, result)
  }

  claim every mail: Mail {
    if succeeds and is_sound(page, mail) and has_text(old into, start, mail, start, from) {
      has_all_but(gaps[old gaps.size..], into, start, mail, result)
    }
  }

  end = start + into.size
  var step = Step.first(page), at = from
  if step.start > at { fail Unreadable.damaged }
  while step.end() <= at and not step.is_last { step.next(page) }

  loop {
    invariant step.start <= at and from <= at < end and (step.is_last or at <= step.end())
    invariant every mail: Mail {
      if is_sound(page, mail) and has_text(old into, start, mail, start, from) {
        step.is_in(page) and has_all_but(gaps[old gaps.size..], into, start, mail, at)
      }
    }

    prove every mail: Mail {
      if is_sound(page, mail) and step.is_in(page) { step.is_true_to(page, mail) }
    } by {
      text_page.steps_are_true(step, page, mail)
    }

    middle = step.middle()
    if at < middle {
      (offset, size) = (step.run_start + (at - step.start), min(middle, end) - at)
      into[at - start..at - start + size].copy_from(page[offset..offset + size])
      at += size
    }

    if at < min(step.end(), end) {
      if not (step.size <= step.distance <= middle) { fail Unreadable.damaged }
      size = min(step.end(), end) - at
      gaps.push(Reference { start: at, source: at - step.distance, size })
      at += size
    }

    if at == end or step.is_last { return at }
    step.next(page)
  }
}
