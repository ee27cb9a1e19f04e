// What stays true as a page, or a list of pages, is added to.
part of page_format

// Appending to a page doesn't change what its steps mean.
pub proof fn appending(page: Page, longer: Page, steps: Int) {
  require 0 <= steps <= page.codes.size, page.after(steps).numbers_used <= page.numbers.size
  require page.start == longer.start, page.message == longer.message
  require page.message_start == longer.message_start
  require page.codes.is_prefix_of(longer.codes), page.numbers.is_prefix_of(longer.numbers)
  claim every k in 0..=steps { longer.after(k) == page.after(k) }

  if steps > 0 { appending(page, longer, steps - 1) }
}

pub proof fn adding_step(page: Page, code: u8, numbers: [u8], mail: Mail) {
  spec step = numbers_in(page.numbers + numbers, page.numbers.size, code)
  spec longer = Page { ..page, codes: page.codes + [code], numbers: page.numbers + numbers }

  require page.is_true_to(mail), page.last().numbers_used == page.numbers.size
  require step.width == numbers.size, page.last().fresh_used + step.run == page.fresh.size
  require page.last().message + 1 < mail.bounds.size
  require page.end() + step.size <= min(mail.bounds[page.last().message + 1], mail.text.size)
  require step.size > 0 or page.end() == mail.bounds[page.last().message + 1]

  claim longer.is_true_to(mail) and longer.last() == page.last().then(step)

  appending(page, longer, page.codes.size)
}

pub proof fn joining(first: [u8], second: [u8], mail: Mail, start: Int, middle: Int, end: Int) {
  require lay_out(first, mail, start, middle), lay_out(second, mail, middle, end)
  decreases second.size
  claim lay_out(first + second, mail, start, end)
  claim references_in(first + second) == references_in(first) + references_in(second)

  if second.size >= 1024 {
    spec (rest, last) = (second[..second.size - 1024], second[second.size - 1024..])
    joining(first, rest, mail, start, middle, page_in(last).start)
  }
}

pub proof fn keeping_references(page: Page, steps: Int, more: Int) {
  require 0 <= steps <= more <= page.codes.size
  decreases more
  claim page.after(steps).references.is_prefix_of(page.after(more).references)

  if steps < more { keeping_references(page, steps, more - 1) }
}
