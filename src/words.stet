// Reads text as a loose search does, as words and the gaps between them.
//
// A gap is a whole run of blanks and quotation marks. A `>` or `|` is only a quotation mark if it
// has nothing but those before it on its line. Any other byte is "solid": it's in a word wherever
// it stands. So what follows a solid byte is read the same way, wherever the reading began.

inline fn is_blank(byte: u8) -> Bool {
  (byte == ' ') | (byte == '\t') | (byte == '\r') | (byte == '\n')
}

inline fn is_mark(byte: u8) -> Bool { (byte == '>') | (byte == '|') }

pub inline fn is_solid(byte: u8) -> Bool { not (is_blank(byte) | is_mark(byte)) }

// For claims, the rules once more: the line has only blanks and marks before `at`.
spec fn is_margin(text: [u8], at: Int) -> Bool {
  decreases at

  if not (0 < at <= text.size) or text[at - 1] == '\n' { return true }
  text[at - 1] is ' ' | '\t' | '\r' | '>' | '|' and is_margin(text, at - 1)
}

spec fn is_gap(text: [u8], at: Int) -> Bool {
  not (0 <= at < text.size)
    or text[at] is ' ' | '\t' | '\r' | '\n'
    or (text[at] is '>' | '|' and is_margin(text, at))
}

// Where each byte of a word is among the first `count`, and each gap that follows a word.
spec fn kept(text: [u8], count: Int) -> [Int] {
  decreases count

  if count <= 0 { return [] }
  kept(text, count - 1)
    + if is_gap(text, count - 1) and is_gap(text, count - 2) { [] } else { [count - 1] }
}

spec fn read_as(text: [u8], at: Int) -> Int {
  if is_gap(text, at) { 32 } else if text[at] is 'A'..='Z' { text[at] + 32 } else { text[at] }
}

// From a solid byte on, the gaps are the same whatever came before. So a search may begin to read
// anywhere, and a copy of an occurrence is an occurrence too.
pub proof fn gaps_agree(text: [u8], start: Int, stretch: [u8], at: Int) {
  require appears_at(text, stretch, start), 0 < at < stretch.size, is_solid(stretch[0])
  claim is_margin(text, start + at) == is_margin(stretch, at)
  claim is_gap(text, start + at) == is_gap(stretch, at)
  decreases at

  if at > 1 { gaps_agree(text, start, stretch, at - 1) }
}

// Text that's read a piece at a time, as if it began a line.
pub type Words {
  // The words in lower case, and a space for each gap that follows one.
  pub readonly text: List<u8> = [],
  pub readonly positions: List<Size> = [],  // Where each of those bytes was.
  is_in_gap: Bool = true,
  is_in_margin: Bool = true,  // The line has had no word yet.
}

// These are the last of the words and gaps in the first `count` bytes of a text that's at `base`.
spec fn Words.are_of(self, text: [u8], base: Int, count: Int) -> Bool {
  @is_in_gap == is_gap(text, count - 1)
    and @is_in_margin == is_margin(text, count)
    and are_read(@text, @positions, text, base, count)
}

spec fn are_read(words: [u8], positions: [Size], text: [u8], base: Int, count: Int) -> Bool {
  all = kept(text, count)
  dropped = all.size - words.size
  dropped >= 0 and words.size == positions.size and every i in 0..words.size {
    positions[i] == base + all[dropped + i] and words[i] == read_as(text, all[dropped + i])
  }
}

pub fn Words.new() -> Words {
  claim every text: List<u8> {
    every base: Int { result.are_of(text, base, 0) }
  }

  Words {}
}

// Reads the next bytes, which are at `start`.
pub fn Words.add(edit self, bytes: [u8], start: Size) {
  // However a text is cut into pieces, it's read by the rules, and nothing is left out.
  claim every text: List<u8> {
    every count: Size {
      if (old self).are_of(text, start - count, count) and appears_at(text, bytes, count) {
        @are_of(text, start - count, count + bytes.size)
          and @text.size - old @text.size
            == kept(text, count + bytes.size).size - kept(text, count).size
      }
    }
  }

  var size = @text.size, is_in_gap = @is_in_gap, is_in_margin = @is_in_margin
  @text.grow_by(bytes.size, 0)
  @positions.grow_by(bytes.size, 0)
  for i, byte in bytes {
    // Words are too short for a branch to be predicted, so each byte is written and may be dropped.
    in_gap = is_blank(byte) | (is_in_margin & is_mark(byte))
    @text[size] = if in_gap { ' ' } else { byte.lower_ascii() }
    @positions[size] = start + i
    size += Int(not (in_gap & is_in_gap))
    (is_in_gap, is_in_margin) = (in_gap, (byte == '\n') | (is_in_margin & in_gap))
  }

  @text.truncate(size)
  @positions.truncate(size)
  (@is_in_gap, @is_in_margin) = (is_in_gap, is_in_margin)
}

pub fn Words.keep_last(edit self, count: Size) {
  claim @text.size == min(old @text.size, count)
  claim every text: List<u8> {
    every base: Int {
      every end: Int {
        if (old self).are_of(text, base, end) { @are_of(text, base, end) }
      }
    }
  }

  dropped = max(@text.size - count, 0)
  @text.remove_range(0, dropped)
  @positions.remove_range(0, dropped)
}

// One of a phrase's words, as a range of its text.
pub data Word { start: Size, size: Size }

// A phrase's words in lower case, with a space between them. Its first byte is solid.
pub type LoosePhrase { pub readonly text: List<u8>, pub readonly words: List<Word> }

// Returns none if there are no words.
pub fn LoosePhrase.of(bytes: [u8]) -> LoosePhrase? {
  var reading = Words.new(), words = List<Word>(), start = 0
  reading.add(bytes, 0)
  text = reading.text.strip_suffix(" ") else reading.text[..]
  if text.is_empty() { return none }
  for word in text.split(' ') {
    words.push(Word { start, size: word.size })
    start += word.size + 1
  }

  LoosePhrase { text, words }
}
