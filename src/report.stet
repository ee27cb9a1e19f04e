// Follows each original through its copies, and draws the trees:
//
//   message 1, byte 121 · 4 Mar 1997 · Ann · Backups
//   │  Bad news: the [tape drive] eats every third backup.
//   ├─ message 2, byte 127 · 5 Mar 1997 · Bob
//   │  └─ message 3, byte 126 · 6 Mar 1997 · Cy
//   └─ message 4, byte 125 · 7 Mar 1997 · Di
import io
import ./archive { Archive, Phrase }
import ./copies { Place, Record }
import ./labels { add_printable }
import ./originals { Original, Plan, Readers }
import ./pieces { Depth }
import ./stored_text { TextReader }
import ./unreadable { Unreadable }

const context_size = 60  // The most bytes that are shown on each side of the phrase.

pub data Totals { originals: Size = 0, occurrences: Size = 0 }

pub fn Totals.add(edit self, more: Totals) {
  @originals += more.originals
  @occurrences += more.occurrences
}

pub fn Totals.line(self) -> Text {
  "{count(@occurrences, "occurrence")}: {count(@originals, "original")} and "
    + "{count(@occurrences - @originals, "repeat")}\n"
}

pub fn count(n: Int, noun: Str) -> Text {
  "{n.with_commas()} {noun}{if n == 1 { "" } else { "s" }}"
}

pub data Search { archive: read Archive, phrase: read Phrase, plan: read Plan, draws: Bool }

// A repeat that's still to be visited. `is_last` says that its parent has no later one.
type Node { place: Place, depth: Depth, is_last: Bool }

// Appends the trees of the originals on the text pages from `first` up to `end`, unless they're
// only counted. `drain` is given the output after each line, and may empty it.
pub inline fn Search.follow<E>(
  self,
  first: Size,
  end: Size,
  edit out: List<u8>,
  drain: fn(edit List<u8>) fails E | Unreadable | io.Error,
) -> Totals {
  var readers = Readers.new(@archive), walk = Walk.new(self), totals = Totals {}
  @plan.each_original(@archive, edit readers, @phrase, first, end, (edit part, original) => {
    totals.originals += 1
    totals.occurrences += 1
    walk.begin(edit part, original, edit out)
    while walk.waiting.pop() is some(node) {
      totals.occurrences += 1
      walk.visit(edit part, node, edit out)
      drain(edit out)
    }

    if @draws { out.push('\n') }
    drain(edit out)
  })

  totals
}

type Walk {
  phrase_size: Size,
  ends_line: Bool,
  shown_phrase: List<u8>,
  draws: Bool,
  max_depth: Depth,
  waiting: List<Node> = [],  // The next one is last.
  repeats: List<Place> = [],
  // The lines that go on down to later siblings, and how much of those comes before each depth.
  margin: List<u8> = [],
  margin_sizes: [Size; 257] = [0; 257],
}

fn Walk.new(search: Search) -> Walk {
  var shown_phrase: List<u8> = ['[']
  add_printable(edit shown_phrase, search.phrase)
  shown_phrase.push(']')
  max_depth = search.archive.contents.text.max_depth
  Walk {
    phrase_size: search.phrase.size,
    ends_line: search.phrase.ends_with("\n"),
    shown_phrase,
    draws: search.draws,
    max_depth,
  }
}

fn Walk.begin(edit self, edit readers: Readers, original: Original, edit out: List<u8>) {
  record = readers.copies.record(original.place.message)
  if @draws {
    add_place(edit out, original.place)
    readers.copies.add_label(record, with_subject: true, edit out)
  }

  @add_repeats(edit readers, record, original.place.offset, 0)
  if not @draws { return }
  if @waiting.is_empty() { out.extend("\n   ") } else { out.extend("\n│  ") }
  room = record.size - original.place.offset - @phrase_size
  if room < 0 { fail Unreadable.damaged }
  add_before(edit out, edit readers.text, original)
  out.extend(@shown_phrase)
  if not @ends_line {
    add_after(edit out, edit readers.text, original, @phrase_size, room)
  }

  out.push('\n')
}

fn Walk.visit(edit self, edit readers: Readers, node: Node, edit out: List<u8>) {
  record = readers.copies.record(node.place.message)
  if @draws {
    @margin.truncate(@margin_sizes[node.depth])
    out.extend(@margin)
    out.extend(if node.is_last { "└─ " } else { "├─ " })
    add_place(edit out, node.place)
    readers.copies.add_label(record, with_subject: false, edit out)
    out.push('\n')
    if node.is_last { @margin.extend("   ") } else { @margin.extend("│  ") }
    @margin_sizes[Int(node.depth) + 1] = @margin.size
  }

  @add_repeats(edit readers, record, node.place.offset, node.depth)
}

inline fn Walk.add_repeats(
  edit self,
  edit readers: Readers,
  record: Record,
  at: Size,
  depth: Depth,
) {
  @repeats.clear()
  readers.copies.find(
    record,
    at,
    Size.of(at + @phrase_size) else fail Unreadable.damaged,
    edit @repeats,
  )
  for i, place in reverse @repeats {
    if depth >= @max_depth { fail Unreadable.damaged }
    @waiting.push(Node { place, depth: depth + 1, is_last: i == @repeats.size - 1 })
  }
}

inline fn add_place(edit out: List<u8>, place: Place) {
  out.extend("message ")
  out.extend_number(place.message + 1, 10)
  out.extend(", byte ")
  out.extend_number(place.offset, 10)
}

// Appends what's just before an original on its line.
inline fn add_before(edit out: List<u8>, edit text: TextReader, original: Original) {
  size = min(context_size, original.place.offset)
  known = original.before.last_items(size)
  if known.find_last('\n') is some(newline) { return add_printable(edit out, known[newline + 1..]) }
  if known.size < size and original.starts_line { return add_printable(edit out, known) }

  var buffer = [u8(0); context_size]
  edit before = buffer[..size]
  text.read(original.at - size, edit before[..size - known.size])
  before[size - known.size..].copy_from(known)
  if before.find_last('\n') is some(newline) {
    add_printable(edit out, before[newline + 1..])
  } else if size == original.place.offset {
    add_printable(edit out, before)
  } else {
    out.extend("…")
    add_printable(edit out, before[before.find_where(byte => not is_continuation(byte)) else 0..])
  }
}

// Appends what's just after it. Its message has `room` more bytes.
inline fn add_after(
  edit out: List<u8>,
  edit text: TextReader,
  original: Original,
  phrase_size: Size,
  room: Size,
) {
  size = min(context_size, room)
  known = original.after.first_items(size)
  line_end = known.find_or_end('\n')
  if line_end < known.size or (known.size < size and original.ends_line) {
    return add_printable(edit out, known[..line_end].trim_end())
  }

  var buffer = [u8(0); context_size]
  edit after = buffer[..size]
  after[..known.size].copy_from(known)
  rest = Size.of(original.at + phrase_size + known.size) else fail Unreadable.damaged
  text.read(rest, edit after[known.size..])
  if after.has('\n') or size == room {
    add_printable(edit out, after.cut('\n').0.trim_end())
  } else {
    add_printable(edit out, after.trim_partial_char())
    out.extend("…")
  }
}

// Whether a byte of UTF-8 is in the middle of a character.
fn is_continuation(byte: u8) -> Bool { (byte & 0xc0) == 0x80 }
