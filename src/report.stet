// Finds the trees of a search, and words them:
//
//   message 1, byte 121 · 4 Mar 1997 · Ann · Backups
//   │  Bad news: the [tape drive] eats every third backup.
//   ├─ message 2, byte 127 · 5 Mar 1997 · Bob
//   │  └─ message 3, byte 126 · 6 Mar 1997 · Cy
//   └─ message 4, byte 125 · 7 Mar 1997 · Di
import ./archive { Archive, Phrase }
import ./buffer { Buffer }
import ./copies { Place }
import ./forest { Forest }
import ./labels { add_printable }
import ./originals { Original, Plan, Readers }
import ./pieces { Depth }
import ./stored_text { TextReader }
import ./unreadable { Unreadable }

const context_size = 60  // The most bytes that are shown on each side of the phrase.

pub data Totals { originals: Size = 0, occurrences: Size = 0 }

pub fn Totals.of(forest: Forest) -> Totals {
  Totals {
    originals: forest.original_count,
    occurrences: forest.original_count + forest.repeat_count,
  }
}

pub fn Totals.add(edit self, more: Totals) {
  @originals += more.originals
  @occurrences += more.occurrences
}

pub fn Totals.line(self) -> Text {
  "{@occurrences.with_noun("occurrence")}: {@originals.with_noun("original")} and "
    + "{(@occurrences - @originals).with_noun("repeat")}\n"
}

pub fn Totals.exit_code(self) -> u8 {
  if @originals == 0 { 1 } else { 0 }
}

pub data Search { archive: read Archive, phrase: read Phrase, plan: read Plan, draws: Bool }

// Returns the trees of the originals on the text pages from `first` up to `end`.
pub fn Search.follow(self, first: Size, end: Size) -> Forest {
  claim if succeeds { result.is_complete() }

  var readers = Readers.new(@archive, @plan), shown_phrase = Buffer.new()
  var forest = Forest.new(@phrase.size, @archive.contents.text.max_depth, @draws)
  shown_phrase.add("[")
  add_printable(edit shown_phrase, @phrase)
  shown_phrase.add("]")
  @plan.each_original(@archive, edit readers, @phrase, first, end, (edit part, original) => {
    invariant forest.is_in_order()

    Readers { text, copies } = edit part
    forest.add_original(edit copies, original.place, (edit out, record, has_repeats) => {
      if has_repeats { out.add("\n│  ") } else { out.add("\n   ") }
      start = if @phrase[0] == '\n' { from_line_end(edit text, original) } else { original }
      add_before(edit out, edit text, start)
      out.add_part(shown_phrase, 0, shown_phrase.size)
      room = record.size - original.place.offset - @phrase.size
      if @phrase.last() != '\n' { add_after(edit out, edit text, original, @phrase.size, room) }
      out.add("\n")
    })
  })

  forest.finish(edit readers.copies)
  forest
}

// Moves an original that begins with an LF back over any CR, which isn't part of the line before.
fn from_line_end(edit text: TextReader, original: Original) -> Original {
  from original

  Original { at, place, before, .. } = original
  if place.offset == 0 or (before.last() else text.bytes(at - 1, at)[0]) != '\r' { return original }
  Original { at: at - 1, place: Place { ..place, offset: place.offset - 1 } }
}

// Appends what's just before an original on its line.
pub inline fn add_before(edit out: Buffer, edit text: TextReader, original: Original) {
  size = min(context_size, original.place.offset)
  known = original.before.last_items(size)
  if known.find_last('\n') is some(newline) { return add_printable(edit out, known[newline + 1..]) }
  if known.size < size and original.starts_line { return add_printable(edit out, known) }

  var buffer = [u8(0); context_size]
  edit before = buffer[..size]
  text.read(original.at - size, edit before[..size - known.size])
  before[size - known.size..].copy_from(known)
  if before.find_last('\n') is some(newline) {
    add_printable(edit out, before[newline + 1..])
  } else if size == original.place.offset {
    add_printable(edit out, before)
  } else {
    out.add("…")
    add_printable(edit out, before[before.find_where(byte => not is_continuation(byte)) else 0..])
  }
}

// Appends what's just after it. Its message has `room` more bytes.
pub inline fn add_after(
  edit out: Buffer,
  edit text: TextReader,
  original: Original,
  phrase_size: Size,
  room: Size,
) {
  size = min(context_size, room)
  known = original.after.first_items(size)
  line_end = known.find_or_end('\n')
  if line_end < known.size or (known.size < size and original.ends_line) {
    return add_printable(edit out, known[..line_end].trim_end())
  }

  var buffer = [u8(0); context_size]
  edit after = buffer[..size]
  after[..known.size].copy_from(known)
  rest = Size.of(original.at + phrase_size + known.size) else fail Unreadable.damaged
  text.read(rest, edit after[known.size..])
  end = original.at + phrase_size + size
  if after.has('\n')
      or size == room
      or (after.ends_with("\r") and text.bytes(end, end + 1)[0] == '\n') {
    add_printable(edit out, after.cut('\n').0.trim_end())
  } else {
    add_printable(edit out, after.trim_partial_char())
    out.add("…")
  }
}

// Whether a byte of UTF-8 is in the middle of a character.
fn is_continuation(byte: u8) -> Bool { (byte & 0xc0) == 0x80 }
