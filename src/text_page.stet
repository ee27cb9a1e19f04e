// A page of the stored text. It says where it is in the mail, so one read is enough to search it.
//
//   6 bytes each  where it starts in the text, the message that it starts in, and where that starts
//   2 bytes each  where in the page its codes end, its numbers end, and its fresh bytes end
//   codes         a byte for each step
//   numbers       three for each step
//   fresh bytes   those that the steps leave over are a last run
//
// A step is a run of the fresh bytes, and then a reference or the end of a message. Its numbers are
// the run's size, the reference's size, which is 0 at the end of a message, and how far back its
// source is. Its code has two bits for each number's width, and two that say whether the reference
// starts and ends with a newline. Those save following it just to find that an excerpt's line ends
// there. The codes are kept apart so that finding one doesn't wait for the step before it.
part proofs/text_page

import ./mail { Mail }
import ./numbers { Width, load, low_bytes, position_limit, position_width, spare_size, store }
import ./page_format {
  Page, Stored, as_stored, lay_out, number_in, numbers_in, page_in, references_in,
}
import ./pages { page_size }
import ./pieces { Reference }
import ./unreadable { Unreadable }

const header_size = 3 * position_width + 6
const max_step_size = 3 + 2 * position_width
const starts_with_newline = 64
const ends_with_newline = 128
const prefetch_distance = 8

// Two bits stand for widths of 0, 1, 2 or 6 bytes in a size, and 2, 3, 4 or 6 in a distance.
inline fn size_width(bits: Int) -> Width { (0x6210 >> (4 * (bits & 3))) & 7 }

inline fn distance_width(bits: Int) -> Width { (0x6432 >> (4 * (bits & 3))) & 7 }

inline fn size_bits(size: Size) -> Int { Int(size > 0) + Int(size > 0xff) + Int(size > 0xffff) }

inline fn distance_bits(distance: Size) -> Int {
  Int(distance > 0xffff) + Int(distance > 0xff_ffff) + Int(distance > 0xffff_ffff)
}

// Appends the pages for the messages from `first` up to `end`, which have these references.
pub fn write(edit out: List<u8>, mail: Mail, first: Size, end: Size, references: [Reference]) {
  require first <= end, mail.bounds[first] <= mail.text.size < position_limit
  claim (old out).is_prefix_of(out)
  claim lay_out(out[old out.size..], mail, mail.bounds[first], mail.bounds[end])
  claim references_in(out[old out.size..]) == as_stored(references)

  // The pages grow with the fresh text and the number of steps, and not with the references' size.
  claim (out.size - old out.size - page_size) * 986
    <= page_size * budget(mail.bounds[end] - mail.bounds[first], references, end - first)

  var draft = Draft {}, at = mail.bounds[first], next = 0
  spec (before, start) = (out, at)
  draft.begin(at, first, at)
  for message in first..end {
    invariant draft.is_at(at, message, 0) and at == mail.bounds[message]

    message_end = mail.bounds[message + 1]
    loop {
      invariant draft.follows(out[before.size..], mail, start, references[..next])
      invariant draft.is_at(at, message, 0)
      invariant draft.is_within_budget(
        out.size - before.size,
        at - start,
        references[..next],
        message - first,
      )

      if references.get(next + prefetch_distance) is some(ahead) {
        mail.text.prefetch(ahead.start)
        mail.text.prefetch(ahead.end())
      }

      has_reference = next < references.size and references[next].start < message_end
      run_end = if has_reference { references[next].start } else { message_end }
      while run_end - at + max_step_size > draft.room() {
        invariant draft.follows(out[before.size..], mail, start, references[..next])
        invariant draft.is_at(at, message, 0)
        invariant draft.is_within_budget(
          out.size - before.size,
          at - start,
          references[..next],
          message - first,
        )

        part = min(run_end - at, draft.room())
        draft.add_fresh(mail, at, at + part)
        at += part
        spec done = out[before.size..]
        draft.finish(edit out)
        prove out[before.size..][..done.size] == done
        prove out[before.size..][done.size..] == out[out.size - page_size..]
        draft.begin(at, message, mail.bounds[message])
      }

      draft.add_fresh(mail, at, run_end)
      if not has_reference {
        draft.add_step(proof_only(mail), run_end - at, 0, 0, 0)
        at = run_end
        break
      }

      reference = references[next]
      if reference.size == 0 or reference.end() > message_end {
        panic("a reference is empty, or runs into the next message")
      }

      newlines = Int(mail.text[reference.start] == '\n') * starts_with_newline
        + Int(mail.text[reference.end() - 1] == '\n') * ends_with_newline
      draft.add_step(
        proof_only(mail),
        run_end - at,
        reference.size,
        reference.start - reference.source,
        newlines,
      )
      prove references[..next + 1] == references[..next] + [reference]
      (at, next) = (reference.end(), next + 1)
    }
  }

  if next < references.size { panic("a reference is past the last message") }
  draft.finish(edit out)
}

// A byte for each that's fresh, and 15 for each reference and each message.
spec fn budget(text_size: Int, references: [Reference], message_count: Int) -> Int {
  text_size
    - references.sum(reference => Int(reference.size))
    + 15 * (references.size + message_count)
}

type Draft {
  front: [u8; page_size] = [0; page_size],  // The header and the codes.
  front_size: Size = 0,
  numbers: [u8; page_size + spare_size] = [0; page_size + spare_size],
  numbers_size: Size = 0,
  fresh: [u8; page_size] = [0; page_size],
  fresh_size: Size = 0,
}

fn Draft.begin(edit self, start: Size, message: Size, message_start: Size) {
  claim @fits() and @front_size == header_size
  claim if max(start, max(message, message_start)) < position_limit {
    @page() == Page { start, message, message_start, codes: [], numbers: [], fresh: [] }
  }

  (@front_size, @numbers_size, @fresh_size) = (0, 0, 0)
  store(edit @front, edit @front_size, start, position_width)
  store(edit @front, edit @front_size, message, position_width)
  store(edit @front, edit @front_size, message_start, position_width)
  @front_size = header_size
}

inline fn Draft.room(self) -> Int { page_size - @front_size - @numbers_size - @fresh_size }

inline fn Draft.add_fresh(edit self, mail: Mail, start: Size, end: Size) {
  proved require @fits() and end - start <= @room()
  proved require @page().is_true_to(mail) and @page().end() == start
  proved require @page().last().message + 1 < mail.bounds.size
    and end <= mail.bounds[@page().last().message + 1]
  claim start <= end <= mail.text.size
  claim @fits() and @page().is_true_to(mail) and @page().last() == (old self).page().last()
  claim @page().start == (old self).page().start and @fresh_size == old @fresh_size + end - start
  claim @front_size == old @front_size and @numbers_size == old @numbers_size

  bytes = mail.text[start..end]
  @fresh[@fresh_size..@fresh_size + bytes.size].copy_from(bytes)
  @fresh_size += bytes.size
}

inline fn Draft.add_step(
  edit self,
  mail: ProofOnly<Mail>,
  run: Size,
  size: Size,
  distance: Size,
  newlines: Int,
) {
  spec before = (old self).page()
  spec last = before.last()
  proved require @fits() and max_step_size <= @room() and @is_at(last.at, last.message, run)
  proved require before.is_true_to(mail) and last.message + 1 < mail.bounds.size
  proved require before.end() + size <= min(mail.bounds[last.message + 1], mail.text.size)
  proved require size > 0 or before.end() == mail.bounds[last.message + 1]
  proved require size < position_limit
    and distance < position_limit
    and newlines is 0 | 64 | 128 | 192
  claim @fits() and @page().is_true_to(mail) and @page().start == before.start
  claim @room() >= (old self).room() - max_step_size
  claim @is_at(last.at + run + size, if size == 0 { last.message + 1 } else { last.message }, 0)
  claim @page().references()
    == last.references
      + if size == 0 {
        []
      } else {
        [Stored { start: last.at + run, source: last.at + run - distance, size }]
      }

  code = size_bits(run) | (size_bits(size) << 2) | (distance_bits(distance) << 4) | newlines
  @front[@front_size] = u8(code)
  @front_size += 1
  var at = @numbers_size
  proof code_has_room(code, run, size, distance, newlines)
  store_numbers(edit @numbers, edit at, code, run, size, distance)
  spec added = @numbers[@numbers_size..at]
  @numbers_size = at
  prove @page()
    == Page { ..before, codes: before.codes + [u8(code)], numbers: before.numbers + added }
  proof page_format.adding_step(before, u8(code), added, mail)
}

inline fn store_numbers(
  edit numbers: [u8],
  edit at: Size,
  code: Int,
  run: Size,
  size: Size,
  distance: Size,
) {
  proved require has_room(code, run, size, distance)
  claim old at <= at <= numbers.size and numbers[..old at] == (old numbers)[..old at]
  claim numbers_in(numbers[..at], old at, code)
    == page_format.Numbers { run, size, distance, width: at - old at }

  proof widths_agree(code)
  spec start = at
  store(edit numbers, edit at, run, size_width(code))
  spec (first, size_at) = (numbers, at)
  store(edit numbers, edit at, size, size_width(code >> 2))
  store(edit numbers, edit at, distance, distance_width(code >> 4))
  prove numbers[..at][start..size_at] == first[start..size_at]
}

fn Draft.finish(edit self, edit out: List<u8>) {
  proved require @fits()
  claim (old out).is_prefix_of(out) and out.size == old out.size + page_size
  claim page_in(out[old out.size..]) == (old self).page()

  @front.store_le16(header_size - 6, u16(@front_size))
  @front.store_le16(header_size - 4, u16(@front_size + @numbers_size))
  @front.store_le16(header_size - 2, u16(page_size - @room()))
  out.extend(@front[..@front_size])
  out.extend(@numbers[..@numbers_size])
  out.extend(@fresh[..@fresh_size])
  out.grow_by(@room(), 0)
}

// Returns where a page starts in the text.
pub inline fn start_of(page: [u8]) -> Size { load(page, 0, position_width) }

// Returns where in a page its fresh bytes start and end.
pub inline fn fresh_bounds(page: [u8]) -> (Size, Size) {
  (start, end) = (Int(page.load_le16(header_size - 4)), Int(page.load_le16(header_size - 2)))
  if not (header_size <= start <= end <= page_size) { fail Unreadable.damaged }
  (start, end)
}

// One step of a page, which `next` turns into the step after it.
pub type Step {
  // The run is at `start` in the text, and from `run_start` to `run_end` in the page.
  pub readonly start: Size,
  pub readonly run_start: Size,
  pub readonly run_end: Size,
  // The reference after it, if the size isn't 0.
  pub readonly size: Size = 0,
  pub readonly distance: Size = 0,
  pub readonly message: Size,
  pub readonly message_start: Size,
  pub readonly is_last: Bool = false,
  code: Int = 0,
  previous_code: Int = 0,
  next_code_at: Size = header_size,
  codes_end: Size,
  next_number_at: Size,
  fresh_end: Size,
}

// Whether the page in these bytes can be read for the mail.
pub spec fn is_sound(bytes: [u8], mail: Mail) -> Bool {
  bytes.size >= page_size and page_in(bytes[..page_size]).is_sound(mail)
}

// The run has the mail's bytes, the reference repeats earlier ones, and the message is right.
pub spec fn Step.is_true_to(self, bytes: [u8], mail: Mail) -> Bool {
  middle = @start + @run_end - @run_start
  @run_start <= @run_end <= bytes.size
    and appears_at(mail.text, bytes[@run_start..@run_end], @start)
    and (@size == 0
      or Stored { start: middle, source: middle - @distance, size: @size }.repeats_in(mail.text))
    and mail.bounds.get(@message) == @message_start
    and @message_start <= @start
    and (middle + @size == @start or middle + @size <= (mail.bounds.get(@message + 1) else -1))
}

// The page has to have spare bytes after it.
pub inline fn Step.first(page: [u8]) -> Step {
  claim every mail: Mail {
    if succeeds and is_sound(page, mail) { result.is_in(page) }
  }

  (fresh_start, fresh_end) = fresh_bounds(page)
  codes_end = Int(page.load_le16(header_size - 6))
  var step = Step {
    start: start_of(page),
    run_start: fresh_start,
    run_end: fresh_start,
    message: load(page, position_width, position_width),
    message_start: load(page, 2 * position_width, position_width),
    codes_end,
    next_number_at: codes_end,
    fresh_end,
  }

  if step.message_start > step.start or codes_end > fresh_start { fail Unreadable.damaged }
  step.decode(page)
  step
}

pub inline fn Step.next(edit self, page: [u8]) {
  claim if succeeds { @start == (old self).end() }
  claim every mail: Mail {
    if succeeds and is_sound(page, mail) and (old self).is_in(page) { @is_in(page) }
  }

  if @is_last { fail Unreadable.damaged }
  @start = Size.of(@end()) else fail Unreadable.damaged
  if @size == 0 { (@message, @message_start) = (@message + 1, @start) }
  (@run_start, @previous_code) = (@run_end, @code)
  @decode(page)
}

inline fn Step.decode(edit self, page: [u8]) {
  spec format = page_in(page.first_items(page_size))
  spec k = old @next_code_at - header_size
  claim @start == old @start
  claim every mail: Mail {
    if succeeds
        and is_sound(page, mail)
        and (old self).begins(format, k)
        and not old @is_last
        and old @next_number_at == old @codes_end + format.after(k).numbers_used {
      @is_in(page)
    }
  } by {
    numbers_read(page, mail, k)
  }

  if @next_code_at >= @codes_end {
    (@run_end, @size, @code, @is_last) = (@fresh_end, 0, 0, true)
    return
  }

  (code, at) = (Int(page[@next_code_at]), @next_number_at)
  proof masks_read(page, at, u8(code))
  layout = layouts[code & 63]
  if at + layout.end > page_size { fail Unreadable.damaged }
  @run_end = @run_start + Int(page.load_le16(at) & layout.run_mask)
  if @run_end > @fresh_end { fail Unreadable.damaged }
  @size = Int(page.load_le64(at + layout.size_at) & layout.size_mask)
  @distance = Int(page.load_le64(at + layout.distance_at) & layout.distance_mask)
  (@code, @next_code_at, @next_number_at) = (code, @next_code_at + 1, at + layout.end)
}

// Where a step's numbers are, by the low 6 bits of its code.
type Layout {
  size_mask: u64,
  distance_mask: u64,
  run_mask: u16,
  size_at: u8,
  distance_at: u8,
  end: u8,
}

const layouts: List<Layout> = List.filled_by(64, code => {
  (run, size, distance) = (size_width(code), size_width(code >> 2), distance_width(code >> 4))
  Layout {
    size_mask: (u64(1) << (8 * size)) - 1,
    distance_mask: (u64(1) << (8 * distance)) - 1,
    run_mask: u16.wrap((1 << (8 * run)) - 1),
    size_at: u8(run),
    distance_at: u8(run + size),
    end: u8(run + size + distance),
  }
})

// Returns where in the text the run ends, and any reference starts.
pub inline fn Step.middle(self) -> Int { @start + (@run_end - @run_start) }

pub inline fn Step.end(self) -> Int { @middle() + @size }

// These two may be false even so, at the edge of a page.
pub inline fn Step.run_starts_line(self) -> Bool { (@previous_code & ends_with_newline) != 0 }

pub inline fn Step.run_ends_line(self) -> Bool { (@code & starts_with_newline) != 0 }
