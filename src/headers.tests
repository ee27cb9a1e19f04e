fn shown(message: Str) -> Text {
  Summary { date, author, subject } = summarize(message)
  "{date.utf8_lossy()}|{author.utf8_lossy()}|{subject.utf8_lossy()}"
}

test "the usual forms are shortened" {
  expect shown(
    "From x\nFrom: \"Ann Lee\" <a@b>\nDate: Tue, 4 Mar 1997 09:00 +0000\nSubject: Hi\n\n"
  ) == "4 Mar 1997|Ann Lee|Hi"
  expect shown("DATE: 04 Mar 97 09:00\r\nfrom:Ann <a@b>\r\nSubject: a\r\n\tb\r\nTo: c\r\n\r\n")
    == "04 Mar 97|Ann|a b"
}

test "other forms are left whole" {
  expect shown("Date: Tue Mar  4 09:00:00 1997\nFrom: <a@b>") == "Tue Mar 4 09:00:00 1997|<a@b>|"
  expect shown("From: a@b (Ann)\n") == "|a@b (Ann)|"
}

test "the body isn't taken for the header" {
  expect shown("To: c\n\nFrom: Ann\n") == "||"
  expect shown("") == "||"
  expect has_header_end("To: c\r\n\r\n") and has_header_end("To: c\n\n")
  expect not has_header_end("To: c\n")
}

// The plain version, which splits the whole message into lines and its values into words.
fn plain_summarize(message: [u8]) -> Summary {
  lines = message.lines()
  header = lines.first_items(lines.find_where(line => line.is_empty()) else lines.size)
  Summary {
    date: plain_day_of(plain_field(header, "date:")),
    author: name_of(plain_field(header, "from:")),
    subject: plain_field(header, "subject:"),
  }
}

fn plain_field(header: [[u8]], name: Str) -> List<u8> {
  first = header.find_where(line => line.starts_with_no_case_ascii(name)) else return []
  var value = copy header[first][name.size..]
  for line in header[first + 1..] {
    if not (line.starts_with(" ") or line.starts_with("\t")) { break }
    value.extend(line)
  }

  value.words().list().join(" ")
}

fn plain_day_of(date: [u8]) -> List<u8> {
  words = (date.cut(',').1 else date).words().list()
  if words is [day, _, year, ..] and day.to_u64() is not none and year.to_u64() is not none {
    words[..3].join(" ")
  } else {
    copy date
  }
}

table Part  | text: Str {
  date      | "Date:"
  author    | "FROM:"
  subject   | "subject:"
  day       | " 4 Mar 1997"
  word      | "x"
  comma     | ","
  bracket   | "<"
  space     | " "
  tab       | "\t"
  feed      | "\u{c}"
  cr        | "\r"
  lf        | "\n"
  next_line | "y\n"
}

test "a summary is the plain version's" (parts: List<Part>) {
  message = parts.map(part => part.text).join("")
  expect summarize(message) == plain_summarize(message)
}
