// Why pages are written and decoded as src/page_format.stet says.
part of text_page

spec fn Draft.fits(self) -> Bool {
  header_size <= @front_size and @front_size + @numbers_size + @fresh_size <= page_size
}

// What the page would say if it were finished now.
spec fn Draft.page(self) -> Page {
  require @fits()

  Page {
    start: number_in(@front, 0, 6),
    message: number_in(@front, 6, 6),
    message_start: number_in(@front, 12, 6),
    codes: @front[header_size..@front_size],
    numbers: @numbers[..@numbers_size],
    fresh: @fresh[..@fresh_size],
  }
}

// The steps so far end at `at` in this message, and a run of this size follows them.
spec fn Draft.is_at(self, at: Int, message: Int, run: Int) -> Bool {
  @fits()
    and @page().last().at == at
    and @page().last().message == message
    and @page().last().numbers_used == @numbers_size
    and @page().last().fresh_used + run == @fresh_size
}

// The pages that are done and this one have the mail from `start` on, with these references.
spec fn Draft.follows(self, done: [u8], mail: Mail, start: Int, references: [Reference]) -> Bool {
  @fits()
    and @page().is_true_to(mail)
    and lay_out(done, mail, start, @page().start)
    and references_in(done) + @page().references() == as_stored(references)
}

// Each page that's done has at least 986 bytes of the budget.
spec fn Draft.is_within_budget(
  self,
  done: Int,
  text_size: Int,
  references: [Reference],
  message_count: Int,
) -> Bool {
  done * 986 + page_size * (page_size - header_size - @room())
    <= page_size * budget(text_size, references, message_count)
}

// A code's widths are enough for these numbers.
spec fn has_room(code: Int, run: Int, size: Int, distance: Int) -> Bool {
  0 <= code < 256
    and run < 1 << (8 * page_format.run_width(code))
    and size < 1 << (8 * page_format.size_width(code))
    and distance < 1 << (8 * page_format.distance_width(code))
}

proof fn code_has_room(code: Int, run: Size, size: Size, distance: Size, newlines: Int) {
  require run <= page_size,
    size < position_limit,
    distance < position_limit,
    newlines is 0 | 64 | 128 | 192
  require code
    == size_bits(run) | (size_bits(size) << 2) | (distance_bits(distance) << 4) | newlines
  claim has_room(code, run, size, distance) and page_format.run_width(code) <= 2
}

proof fn widths_agree(code: Int) {
  require 0 <= code < 256
  claim size_width(code) == page_format.run_width(code)
  claim size_width(code >> 2) == page_format.size_width(code)
  claim distance_width(code >> 4) == page_format.distance_width(code)
}

// All but the step's own numbers are as the format has them after `k` steps.
spec fn Step.begins(self, page: Page, k: Int) -> Bool {
  from = page.after(k)
  fresh_start = header_size + page.codes.size + page.numbers.size
  0 <= k <= page.codes.size
    and @codes_end == header_size + page.codes.size
    and @fresh_end == fresh_start + page.fresh.size
    and @start == from.at
    and @message == from.message
    and @message_start == from.message_start
    and @run_start == fresh_start + from.fresh_used
}

// The step is one of this page's.
pub spec fn Step.is_in(self, bytes: [u8]) -> Bool {
  if bytes.size < page_size { return false }
  page = page_in(bytes[..page_size])
  if @is_last {
    return @begins(page, page.codes.size) and @run_end == @fresh_end and @size == 0
  }

  k = @next_code_at - header_size - 1
  if not (@begins(page, k) and k < page.codes.size) { return false }
  numbers = numbers_in(page.numbers, page.after(k).numbers_used, page.codes[k])
  @run_end == @run_start + numbers.run
    and @size == numbers.size
    and @distance == numbers.distance
    and @next_number_at == @codes_end + page.after(k + 1).numbers_used
}

pub proof fn steps_are_true(step: Step, bytes: [u8], mail: Mail) {
  require is_sound(bytes, mail), step.is_in(bytes)
  claim step.is_true_to(bytes, mail)

  spec page = page_in(bytes[..page_size])
  spec k = step.next_code_at - header_size - 1
  if not step.is_last {
    page_format.keeping_references(page, k + 1, page.codes.size)
    if step.size > 0 {
      prove page.references()[page.after(k).references.size].repeats_in(mail.text)
    }
  }
}

// The table of layouts gives the numbers that the format does.
proof fn numbers_read(bytes: [u8], mail: Mail, k: Int) {
  spec page = page_in(bytes.first_items(page_size))
  claim if is_sound(bytes, mail) and 0 <= k < page.codes.size {
    at = header_size + page.codes.size + page.after(k).numbers_used
    numbers = numbers_in(page.numbers, page.after(k).numbers_used, page.codes[k])
    numbers == numbers_in(bytes, at, bytes[header_size + k]) and numbers.run <= page_size
  }
}

proof fn masks_read(bytes: [u8], at: Size, code: u8) {
  spec layout = layouts[code & 63]
  spec numbers = numbers_in(bytes, at, code)
  claim layout.end == numbers.width
  claim if at + layout.distance_at + 8 <= bytes.size {
    (numbers.run > page_size or numbers.run == bytes.load_le16(at) & layout.run_mask)
      and numbers.size == bytes.load_le64(at + layout.size_at) & layout.size_mask
      and numbers.distance == bytes.load_le64(at + layout.distance_at) & layout.distance_mask
  }

  layouts_agree(code)
  if at + layout.distance_at + 8 <= bytes.size {
    loads_16(bytes, at)
    low_bytes(bytes, at + layout.size_at, page_format.size_width(code))
    low_bytes(bytes, at + layout.distance_at, page_format.distance_width(code))
  }
}

proof fn layouts_agree(code: u8) {
  spec layout = layouts[code & 63]
  spec run = page_format.run_width(code)
  spec size = page_format.size_width(code)
  spec distance = page_format.distance_width(code)
  claim layout.size_at == run
    and layout.distance_at == run + size
    and layout.end == run + size + distance
  claim layout.size_mask == (1 << (8 * size)) - 1
    and layout.distance_mask == (1 << (8 * distance)) - 1
  claim layout.run_mask == (1 << (8 * min(run, 2))) - 1
}
