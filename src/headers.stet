// What a search shows of a message's header. Values are as they were written, without decoding.

pub data Summary { date: List<u8> = [], author: List<u8> = [], subject: List<u8> = [] }

// Whether this start of a message reaches the empty line that ends its header.
pub fn has_header_end(start: [u8]) -> Bool { start.contains("\n\n") or start.contains("\n\r\n") }

// The message may be cut short after its header. A field that's missing is left empty.
pub fn summarize(message: [u8]) -> Summary {
  var date: [u8]? = none, author: [u8]? = none, subject: [u8]? = none, at = 0
  while at < message.size {
    rest = message[at..]
    if rest[0] == '\n' or rest.starts_with("\r\n") { break }

    // A field goes on through any folded lines.
    var size = rest.find_or_end('\n')
    while rest.get(size + 1) is some(' ' | '\t') { size += 1 + rest[size + 1..].find_or_end('\n') }
    field = rest[..size]
    match rest[0].lower_ascii() {
      'd' => date = date else value_of(field, "date:")
      'f' => author = author else value_of(field, "from:")
      's' => subject = subject else value_of(field, "subject:")
      else => {}
    }

    at += size + 1
  }

  Summary {
    date: day_of(joined(date else [])),
    author: name_of(joined(author else [])),
    subject: joined(subject else []),
  }
}

inline fn value_of(field: [u8], name: Str) -> [u8]? {
  from field

  if field.starts_with_no_case_ascii(name) { field[name.size..] } else { none }
}

// Returns the words of a value, with one space between them.
fn joined(value: [u8]) -> List<u8> {
  trimmed = value.trim()
  var is_tidy = true
  for i in 1..trimmed.size {
    is_tidy &= (trimmed[i] >= ' ') & ((trimmed[i] != ' ') | (trimmed[i - 1] != ' '))
  }

  if is_tidy and (trimmed.first() else ' ') >= ' ' {
    copy trimmed
  } else {
    value.words().list().join(" ")
  }
}

// Shortens "Tue, 4 Mar 1997 09:00 +0000" to "4 Mar 1997", and leaves other forms whole. The words
// have to have been joined.
fn day_of(take date: List<u8>) -> List<u8> {
  words = (date.cut(',').1 else date).trim_start()
  (day, some(after_day)) = words.cut(' ') else return date
  (month, some(after_month)) = after_day.cut(' ') else return date
  year = after_month.cut(' ').0
  if day.to_u64() is none or year.to_u64() is none { return date }
  copy words[..day.size + month.size + year.size + 2]
}

// Shortens `"Ann Lee" <ann@club>` to `Ann Lee`, and leaves an address with no name whole.
fn name_of(mailbox: [u8]) -> List<u8> {
  written = mailbox[..address_start(mailbox)].trim()
  name = if quoted_string(written) is some((size, meaning)) and size == written.size {
    meaning
  } else {
    copy written
  }

  if name.is_empty() { copy mailbox } else { name }
}

const name_marks = ascii_set(`"<`)

// Returns where the first `<` outside quotes is, or else the end.
fn address_start(mailbox: [u8]) -> Size {
  var at = 0
  loop {
    at += mailbox[at..].find_in(name_marks) else return mailbox.size

    // If this quote is never closed, then nor is any later one, so those aren't tried.
    (size, _) = quoted_string(mailbox[at..]) else return at + mailbox[at..].find_or_end('<')
    at += size
  }
}

// If a text starts with a quoted string, this returns its size and what it stands for.
fn quoted_string(text: [u8]) -> (Size, List<u8>)? {
  if text.first() != '"' { return none }
  var meaning = List<u8>(), at = 1
  while at < text.size {
    if text[at] == '"' { return (at + 1, meaning) }
    if text[at] == '\\' and text.get(at + 1) is some('"' | '\\') { at += 1 }
    meaning.push(text[at])
    at += 1
  }

  none
}
