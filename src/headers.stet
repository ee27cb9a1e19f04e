// What a search shows of a message's header. Values are as they were written, without decoding.

pub data Summary { date: List<u8> = [], author: List<u8> = [], subject: List<u8> = [] }

// Whether this start of a message reaches the empty line that ends its header.
pub fn has_header_end(start: [u8]) -> Bool { start.contains("\n\n") or start.contains("\n\r\n") }

// The message may be cut short after its header. A field that's missing is left empty.
pub fn summarize(message: [u8]) -> Summary {
  lines = message.lines()
  header = lines.first_items(lines.find_where(line => line.is_empty()) else lines.size)
  Summary {
    date: day_of(field(header, "date:")),
    author: name_of(field(header, "from:")),
    subject: field(header, "subject:"),
  }
}

// Returns the value of the first field with this name, with any folded lines joined.
fn field(header: [[u8]], name: Str) -> List<u8> {
  first = header.find_where(line => line.starts_with_no_case_ascii(name)) else return []
  var value = copy header[first][name.size..]
  for line in header[first + 1..] {
    if not (line.starts_with(" ") or line.starts_with("\t")) { break }
    value.extend(line)
  }

  value.words().list().join(" ")
}

// Shortens "Tue, 4 Mar 1997 09:00 +0000" to "4 Mar 1997", and leaves other forms whole.
fn day_of(date: [u8]) -> List<u8> {
  words = (date.cut(',').1 else date).words().list()
  if words is [day, _, year, ..] and day.to_u64() is not none and year.to_u64() is not none {
    words[..3].join(" ")
  } else {
    copy date
  }
}

// Shortens `"Ann Lee" <ann@club>` to `Ann Lee`, and leaves an address with no name whole.
fn name_of(mailbox: [u8]) -> List<u8> {
  name = mailbox.cut('<').0.trim().trim_chars("\"")
  if name.is_empty() { copy mailbox } else { copy name }
}
