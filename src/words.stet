// Reads text as a loose search does, as words and the gaps between them.
//
// A gap is a whole run of blanks and quotation marks. A `>` or `|` is only a quotation mark if it
// has nothing but those before it on its line. Any other byte is "solid": it's in a word wherever
// it stands. So what follows a solid byte is read the same way, wherever the reading began.

inline fn is_blank(byte: u8) -> Bool {
  (byte == ' ') | (byte == '\t') | (byte == '\r') | (byte == '\n')
}

inline fn is_mark(byte: u8) -> Bool { (byte == '>') | (byte == '|') }

pub inline fn is_solid(byte: u8) -> Bool { not (is_blank(byte) | is_mark(byte)) }

// Text that's read a piece at a time, as if it began a line.
pub type Words {
  // The words in lower case, and a space for each gap that follows one.
  pub readonly text: List<u8> = [],
  pub readonly positions: List<Size> = [],  // Where each of those bytes was.
  is_in_gap: Bool = true,
  is_in_margin: Bool = true,  // The line has had no word yet.
}

pub fn Words.new() -> Words { Words {} }

// Reads the next bytes, which are at `start`.
pub fn Words.add(edit self, bytes: [u8], start: Size) {
  var size = @text.size, is_in_gap = @is_in_gap, is_in_margin = @is_in_margin
  @text.grow_by(bytes.size, 0)
  @positions.grow_by(bytes.size, 0)
  for i, byte in bytes {
    // Words are too short for a branch to be predicted, so each byte is written and may be dropped.
    is_gap = is_blank(byte) | (is_in_margin & is_mark(byte))
    @text[size] = if is_gap { ' ' } else { byte.lower_ascii() }
    @positions[size] = start + i
    size += Int(not (is_gap & is_in_gap))
    (is_in_gap, is_in_margin) = (is_gap, (byte == '\n') | (is_in_margin & is_gap))
  }

  @text.truncate(size)
  @positions.truncate(size)
  (@is_in_gap, @is_in_margin) = (is_in_gap, is_in_margin)
}

pub fn Words.keep_last(edit self, count: Size) {
  dropped = max(@text.size - count, 0)
  @text.remove_range(0, dropped)
  @positions.remove_range(0, dropped)
}

// One of a phrase's words, as a range of its text.
pub data Word { start: Size, size: Size }

// A phrase's words in lower case, with a space between them. Its first byte is solid.
pub type LoosePhrase { pub readonly text: List<u8>, pub readonly words: List<Word> }

// Returns none if there are no words.
pub fn LoosePhrase.of(bytes: [u8]) -> LoosePhrase? {
  var reading = Words.new(), words = List<Word>(), start = 0
  reading.add(bytes, 0)
  text = reading.text.strip_suffix(" ") else reading.text[..]
  if text.is_empty() { return none }
  for word in text.split(' ') {
    words.push(Word { start, size: word.size })
    start += word.size + 1
  }

  LoosePhrase { text, words }
}
