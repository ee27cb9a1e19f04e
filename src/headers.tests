fn shown(message: Str) -> Text {
  Summary { date, author, subject } = summarize(message)
  "{date.utf8_lossy()}|{author.utf8_lossy()}|{subject.utf8_lossy()}"
}

test "the usual forms are shortened" {
  expect shown(
    "From x\nFrom: \"Ann Lee\" <a@b>\nDate: Tue, 4 Mar 1997 09:00 +0000\nSubject: Hi\n\n"
  ) == "4 Mar 1997|Ann Lee|Hi"
  expect shown("DATE: 04 Mar 97 09:00\r\nfrom:Ann <a@b>\r\nSubject: a\r\n\tb\r\nTo: c\r\n\r\n")
    == "04 Mar 97|Ann|a b"
}

test "other forms are left whole" {
  expect shown("Date: Tue Mar  4 09:00:00 1997\nFrom: <a@b>") == "Tue Mar 4 09:00:00 1997|<a@b>|"
  expect shown("From: a@b (Ann)\n") == "|a@b (Ann)|"
}

test "the body isn't taken for the header" {
  expect shown("To: c\n\nFrom: Ann\n") == "||"
  expect shown("") == "||"
  expect has_header_end("To: c\r\n\r\n") and has_header_end("To: c\n\n")
  expect not has_header_end("To: c\n")
}

// The model, which splits the whole message into lines and its values into words.
fn model_summary_of(message: [u8]) -> Summary {
  lines = message.lines()
  header = lines.first_items(lines.find_where(line => line.is_empty()) else lines.size)
  Summary {
    date: model_day_of(model_field(header, "date:")),
    author: model_name_of(model_field(header, "from:")),
    subject: model_field(header, "subject:"),
  }
}

fn model_field(header: [[u8]], name: Str) -> List<u8> {
  first = header.find_where(line => line.starts_with_no_case_ascii(name)) else return []
  var value = copy header[first][name.size..]
  for line in header[first + 1..] {
    if not (line.starts_with(" ") or line.starts_with("\t")) { break }
    value.extend(line)
  }

  value.words().list().join(" ")
}

fn model_day_of(date: [u8]) -> List<u8> {
  words = (date.cut(',').1 else date).words().list()
  if words is [day, _, year, ..] and day.to_u64() is not none and year.to_u64() is not none {
    words[..3].join(" ")
  } else {
    copy date
  }
}

// Reads a character or a whole quoted string at a time, and tries each quote afresh.
fn model_name_of(field: [u8]) -> List<u8> {
  var size = 0
  while size < field.size and field[size] != '<' { size += model_string(field[size..])?.0 else 1 }
  written = field[..size].trim()
  name = if model_string(written) is some((length, meaning)) and length == written.size {
    meaning
  } else {
    copy written
  }

  if name.is_empty() { copy field } else { name }
}

// Returns the size and the meaning of the quoted string that a text starts with.
fn model_string(text: [u8]) -> (Int, List<u8>)? {
  var rest = try text.strip_prefix(`"`), meaning = List<u8>()
  while not rest.starts_with(`"`) {
    if rest.starts_with(`\"`) or rest.starts_with(`\\`) { rest = rest[1..] }
    meaning.push(try rest.first())
    rest = rest[1..]
  }

  (text.size - rest.size + 1, meaning)
}

table Part  | text: Str {
  date      | "Date:"
  author    | "FROM:"
  subject   | "subject:"
  day       | " 4 Mar 1997"
  word      | "x"
  comma     | ","
  bracket   | "<"
  space     | " "
  tab       | "\t"
  feed      | "\u{c}"
  cr        | "\r"
  lf        | "\n"
  next_line | "y\n"
}

test "a summary is the model's" (parts: List<Part>) {
  message = parts.map(part => part.text).join("")
  expect summarize(message) == model_summary_of(message)
}

fn author_of(field: [u8]) -> List<u8> { summarize(concat(["From: ", field, "\n"])).author }

// Each number stands for another text of the characters that matter in a name, shortest first.
fn numbered_text(number: Int) -> List<u8> {
  characters = `"\<x `.bytes
  if number == 0 { return [] }
  numbered_text((number - 1) / characters.size) + [characters[(number - 1) % characters.size]]
}

test "every short field gives the model's name" {
  for number in 0..100_000 {
    field = numbered_text(number)
    expect author_of(field) == model_name_of(field.words().list().join(" "))
  }
}

test "any name that a mail program has quoted is shown as its owner wrote it" (number: u32) {
  name = numbered_text(number).words().list().join(" ")
  quoted = concat([`"`, name.replace(`\`, `\\`).replace(`"`, `\"`), `"`])
  expect name.is_empty() or author_of(concat([quoted, each("", " <a@x>", ` <"a"@x>`)])) == name
}
