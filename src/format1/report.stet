// Draws the results of a search in an archive of the first format, just as src/report.stet does.
import printf
import ./archive { Archive, Occurrence, Phrase }
import /src/headers
import /src/report { Totals }
import ./stored_text { Message }

const context_size = 60  // The most bytes that are shown on each side of the phrase.
const field_size = 80    // The most bytes that are shown of a header's field.
const first_header_read = 256

// Each part begins with its separator, or is empty.
type Label { date_and_author: Text, subject: Text }

// A message often has many occurrences, so its label is kept.
type Report { labels: Map<Size, Label> = Map() }

// Passes the lines of each tree to `print`, unless they're only counted.
pub fn search<E>(
  edit archive: Archive,
  phrase: Phrase,
  draws: Bool,
  print: fn([u8]) fails E,
) -> Totals {
  originals = archive.originals(phrase)
  var drawing = Report {}, occurrences = 0
  for original in originals {
    tree = archive.tree(phrase, original)
    occurrences += tree.size
    if draws { drawing.draw(edit archive, phrase, tree, print) }
  }

  Totals { originals: originals.size, occurrences }
}

// Passes each line of a tree to `print`, and then an empty one.
fn Report.draw<E>(
  edit self,
  edit archive: Archive,
  phrase: Phrase,
  tree: [Occurrence],
  print: fn([u8]) fails E,
) {
  // For each ancestor below the original, whether its line goes on down to a later sibling.
  var goes_on = List<Bool>(), line = ""
  for node in tree {
    message = archive.message_at(node.at)
    label = @labels.get_or_insert_by(message.index, () => read_label(edit archive, message))
    line.clear()
    if node.depth > 0 {
      goes_on.truncate(node.depth - 1)
      for has_line in goes_on {
        line.add(if has_line { "│  " } else { "   " })
      }

      line.add(if node.is_last { "└─ " } else { "├─ " })
      goes_on.push(not node.is_last)
    }

    line.add("message {message.index + 1}, byte {node.at - message.start}{label.date_and_author}")
    if node.depth == 0 {
      line.add("{label.subject}\n{if tree.size > 1 { "│" } else { " " }}  ")
      line.add(excerpt(edit archive, message, node.at, phrase))
    }

    line.push('\n')
    print(line)
  }

  print("\n")
}

fn read_label(edit archive: Archive, message: Message) -> Label {
  var start = List<u8>()
  while message.start + start.size < message.end and not headers.has_header_end(start) {
    from = message.start + start.size
    start.append(archive.read(from, min(from + max(start.size, first_header_read), message.end)))
  }

  summary = headers.summarize(start)
  Label {
    date_and_author: part(summary.date) + part(summary.author),
    subject: part(summary.subject),
  }
}

fn part(field: [u8]) -> Text {
  if field.is_empty() { return "" }
  if field.size <= field_size { return " · {printable(field)}" }
  " · {printable(field[..field_size].trim_partial_char())}…"
}

// Returns the phrase in brackets, with what's near it on the same line.
fn excerpt(edit archive: Archive, message: Message, at: Size, phrase: Phrase) -> Text {
  end = at + phrase.size
  start = if phrase[0] == '\n' and splits_line_end(edit archive, message, at) { at - 1 } else { at }
  from = max(start - context_size, message.start)
  to = min(end + context_size, message.end)
  (before, after) = (archive.read(from, start), archive.read(end, to))
  left = if before.find_last('\n') is some(newline) {
    printable(before[newline + 1..])
  } else if from == message.start {
    printable(before)
  } else {
    "…{printable(before[before.find_where(byte => not is_continuation(byte)) else 0..])}"
  }

  right = if phrase.ends_with("\n") {
    ""
  } else if after.has('\n') or to == message.end or splits_line_end(edit archive, message, to) {
    printable(after.cut('\n').0.trim_end())
  } else {
    "{printable(after.trim_partial_char())}…"
  }

  "{left}[{printable(phrase)}]{right}"
}

// Whether a place is between the CR and the LF that end a line.
fn splits_line_end(edit archive: Archive, message: Message, at: Size) -> Bool {
  message.start < at < message.end and archive.read(at - 1, at + 1).starts_with("\r\n")
}

// Whether a byte of UTF-8 is in the middle of a character.
fn is_continuation(byte: u8) -> Bool { (byte & 0xc0) == 0x80 }

// Anyone could write to the list, so nothing that they wrote may control the terminal.
fn printable(bytes: [u8]) -> Text {
  printf.replace_control_chars(bytes.utf8_lossy().replace("\t", " ").replace("\n", "↵"))
}
