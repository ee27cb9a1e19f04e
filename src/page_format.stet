// What a page of the stored text means, for claims. The layout is described in src/text_page.stet.
// None of this is compiled, and it shares nothing with the code that writes and reads pages.
part proofs/page_format

import ./mail { Mail }
import ./pieces { Reference }

// The number in `width` bytes at `at`, lowest byte first.
pub spec fn number_in(bytes: [u8], at: Int, width: Int) -> Int {
  claim result >= 0

  if 0 <= at <= at + width <= bytes.size { little_endian(bytes[at..at + width]) } else { 0 }
}

pub spec data Page {
  start: Int,
  message: Int,
  message_start: Int,
  codes: [u8],
  numbers: [u8],
  fresh: [u8],
}

pub spec fn page_in(bytes: [u8]) -> Page {
  (codes_end, numbers_end, fresh_end) =
    (number_in(bytes, 18, 2), number_in(bytes, 20, 2), number_in(bytes, 22, 2))
  if not (24 <= codes_end <= numbers_end <= fresh_end <= bytes.size) {
    return Page { start: -1, message: -1, message_start: -1, codes: [], numbers: [], fresh: [] }
  }

  Page {
    start: number_in(bytes, 0, 6),
    message: number_in(bytes, 6, 6),
    message_start: number_in(bytes, 12, 6),
    codes: bytes[24..codes_end],
    numbers: bytes[codes_end..numbers_end],
    fresh: bytes[numbers_end..fresh_end],
  }
}

pub spec fn run_width(code: Int) -> Int {
  if code % 4 == 3 { 6 } else { code % 4 }
}

pub spec fn size_width(code: Int) -> Int { run_width(code / 4) }

pub spec fn distance_width(code: Int) -> Int {
  if code / 16 % 4 == 3 { 6 } else { 2 + code / 16 % 4 }
}

// A reference as a page has it.
pub spec data Stored { start: Int, source: Int, size: Int }

pub spec fn as_stored(references: [Reference]) -> [Stored] {
  references.map(r => Stored { start: r.start, source: r.source, size: r.size })
}

// A step's numbers, and how many bytes they take.
pub spec data Numbers { run: Int, size: Int, distance: Int, width: Int }

pub spec fn numbers_in(numbers: [u8], at: Int, code: Int) -> Numbers {
  (run, size, distance) = (run_width(code), size_width(code), distance_width(code))
  Numbers {
    run: number_in(numbers, at, run),
    size: number_in(numbers, at + run, size),
    distance: number_in(numbers, at + run + size, distance),
    width: run + size + distance,
  }
}

// How far some steps get in the mail and in their page, and the references among them.
pub spec data Progress {
  at: Int,
  message: Int,
  message_start: Int,
  numbers_used: Int,
  fresh_used: Int,
  references: [Stored],
}

pub spec fn Progress.then(self, step: Numbers) -> Progress {
  middle = @at + step.run
  reference = Stored { start: middle, source: middle - step.distance, size: step.size }
  Progress {
    at: middle + step.size,
    message: if step.size == 0 { @message + 1 } else { @message },
    message_start: if step.size == 0 { middle } else { @message_start },
    numbers_used: @numbers_used + step.width,
    fresh_used: @fresh_used + step.run,
    references: if step.size == 0 { @references } else { @references + [reference] },
  }
}

pub spec fn Page.after(self, steps: Int) -> Progress {
  decreases steps
  claim result.numbers_used >= 0 and result.fresh_used >= 0

  if not (0 < steps <= @codes.size) {
    return Progress {
      at: @start,
      message: @message,
      message_start: @message_start,
      numbers_used: 0,
      fresh_used: 0,
      references: [],
    }
  }

  before = @after(steps - 1)
  before.then(numbers_in(@numbers, before.numbers_used, @codes[steps - 1]))
}

pub spec fn Page.last(self) -> Progress { @after(@codes.size) }

pub spec fn Page.references(self) -> [Stored] { @last().references }

// The fresh bytes that the steps leave over are a last run.
pub spec fn Page.end(self) -> Int { @last().at + @fresh.size - @last().fresh_used }

// From `from` on, the page has the mail's bytes until it has used `fresh_end` of its own. It has
// the right message for all the text up to `end`.
pub spec fn Page.has_run(self, mail: Mail, from: Progress, fresh_end: Int, end: Int) -> Bool {
  0 <= from.fresh_used <= fresh_end <= @fresh.size
    and from.numbers_used <= @numbers.size
    and appears_at(mail.text, @fresh[from.fresh_used..fresh_end], from.at)
    and 0 <= from.message < mail.bounds.size
    and mail.bounds[from.message] == from.message_start
    and from.message_start <= from.at
    and (end == from.at
      or (from.message + 1 < mail.bounds.size and end <= mail.bounds[from.message + 1]))
}

// Each fresh byte of the page is the mail's byte at the place that the page gives it, and each
// step knows its message.
pub spec fn Page.is_true_to(self, mail: Mail) -> Bool {
  @has_run(mail, @last(), @fresh.size, @end()) and every k in 0..@codes.size {
    @has_run(mail, @after(k), @after(k + 1).fresh_used, @after(k + 1).at)
  }
}

pub spec fn Stored.repeats_in(self, text: [u8]) -> Bool {
  0 <= @source
    and @source + @size <= @start
    and @start + @size <= text.size
    and every i in 0..@size { text[@start + i] == text[@source + i] }
}

// A page can be read for the mail: it's true to it, and so are its references.
pub spec fn Page.is_sound(self, mail: Mail) -> Bool {
  @is_true_to(mail) and every reference in @references() { reference.repeats_in(mail.text) }
}

// These pages are all true to the mail, and have its text from `start` to `end` with no gap.
pub spec fn lay_out(pages: [u8], mail: Mail, start: Int, end: Int) -> Bool {
  claim if result { pages.size % 1024 == 0 }

  if pages.size < 1024 { return pages.size == 0 and start == end }
  last = page_in(pages[pages.size - 1024..])
  last.is_true_to(mail)
    and last.end() == end
    and lay_out(pages[..pages.size - 1024], mail, start, last.start)
}

pub spec fn references_in(pages: [u8]) -> [Stored] {
  if pages.size < 1024 { return [] }
  references_in(pages[..pages.size - 1024]) + page_in(pages[pages.size - 1024..]).references()
}
