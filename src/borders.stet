// Finds where the messages of an mbox file meet, just as extra/mbox would.
//
// That reader looks ahead afresh for each Content-Length, so a sender could have it read the same
// text any number of times. Here the separators are all found first, and a length is only looked up
// among them.
import parallel

const prefetch_distance = 8

const opening = "From "
const length_name = "content-length:"
const blanks = ascii_set(" \t\r")
const padding = ascii_set(" \t\r\n")
const digits = ascii_set_where(c => c is '0'..='9')

// Returns each place where one message ends and another starts. There are none if the file isn't an
// mbox.
pub fn borders_in(file: [u8], part_size: Size) -> List<Size> {
  first = file.skip(0, padding)
  if not file[first..].starts_with(opening) { return [] }
  separators = separators_in(file, part_size)
  if separators.first() != first { return [] }

  var borders = List<Size>(), index = 0
  loop {
    if separators.get(index + prefetch_distance) is some(ahead) {
      for line in 0..5 { file.prefetch(ahead + 64 * line) }
    }

    start = separators[index]
    index += 1
    while index < separators.size and file[separators[index] - 1] != '\n' { index += 1 }
    next = separators.get(index) else return borders

    // A length only counts if it covers that separator. It may end at one in the middle of a line.
    if stated_end(file, start, next) is some(end) and end > next {
      if end == file.size { return borders }
      found = separators.partition_point(separator => separator < end)
      if separators.get(found) == end { index = found }
    }

    borders.push(separators[index])
  }
}

// Returns where the message at `start` ends by its last Content-Length, with any newline after its
// body. Its header has to end by `limit`.
fn stated_end(file: [u8], start: Size, limit: Size) -> Size? {
  var at = start, value: [u8]? = none
  loop {
    line = file[at..at + (try file[at..limit].find('\n'))]
    at += line.size + 1
    if line.is_empty() or line == "\r".bytes { break }
    if line.starts_with_no_case_ascii(length_name) { value = line[length_name.size..] }
  }

  length = try (try value).trim_chars(blanks).parse_digits(10)
  if length > file.size - at { return none }
  end = at + length
  after = file[end..]
  end + if after.starts_with("\r\n") { 2 } else { Int(after.starts_with("\n")) }
}

// Returns, in order, each place where the rest of a line is a separator. The parts of a long file
// are read side by side, and each takes the lines that start in it.
fn separators_in(file: [u8], part_size: Size) -> List<Size> {
  parts = parallel.filled_by(file.size.ceil_div(part_size), k => {
    (from, last) = (k * part_size, min((k + 1) * part_size, file.size) - 1)
    start = if k == 0 { 0 } else { from + (file[from - 1..last].find('\n') else return []) }
    separators_between(file, start, last + file[last..].find_or_end('\n'))
  })

  parts.flatten()
}

// They're judged from the last to the first, so that a line with many is still read just once.
fn separators_between(file: [u8], start: Size, end: Size) -> List<Size> {
  var openings = List<Size>(), at = start
  while file[at..end].find_bytes(opening) is some(distance) {
    openings.push(at + distance)
    at += distance + opening.size
  }

  var separators = List<Size>(), rest = RestOfLine {}, unread_end = end
  for place in reverse openings {
    (text, next_line) = file[place + opening.size..unread_end].cut('\n')
    if next_line is not none { rest = RestOfLine {} }
    rest.put_first(text)
    if rest.makes_separator() { separators.push(place) }
    unread_end = place + opening.size
  }

  separators.reverse()
  separators
}

// What matters about the words that follow a "From ".
type RestOfLine {
  word_count: Size = 0,
  starts_with_dash: Bool = false,
  has_address: Bool = false,
  has_time: Bool = false,
  has_year: Bool = false,
  has_lone_cr: Bool = false,
}

// The text has to end its line, or end with a "From ".
fn RestOfLine.put_first(edit self, text: [u8]) {
  if text.find('\r') is some(cr) and text.skip(cr, blanks) < text.size { @has_lone_cr = true }
  @starts_with_dash = text.words().first() == "-".bytes
  for word in text.words() {
    @word_count += 1
    @has_address |= word.has('@')
    @has_time |= is_time(word)
    @has_year |= word.split('-').any(part => part.skip(0, digits) == 4)
  }
}

fn is_time(word: [u8]) -> Bool {
  (before, some(after)) = word.cut(':') else return false
  before.last() is some('0'..='9') and after.first() is some('0'..='9')
}

fn RestOfLine.makes_separator(self) -> Bool {
  not @has_lone_cr
    and (@word_count == 0
      or @starts_with_dash
      or (@word_count == 1 and @has_address)
      or (@has_time and @has_year))
}
