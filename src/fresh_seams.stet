// The index of the seams inside fresh text, which is cut into pieces of 4 bytes.
//
// A seam is known by its four windows, which are the stretches of 4 bytes that include the first
// byte of its piece. However a phrase of that size or more lies in a run of fresh text, each of its
// own windows is one of those.
//
// Each segment of the text has a table of 2,048 rows, one after another with no padding. A row has
// a bit for each page, which is set if a seam there has a window that hashes to that row. So only
// the pages that are in the rows of all a phrase's windows can have it. That's about a byte for
// each seam, and in a club's mail each row rules out two pages in three.
import ./pages { Cache, Pages, page_size }
import ./stored_text { Segment }
import ./text_page
import ./unreadable { Unreadable }

pub const piece_size = 4
pub const max_segment_pages = 1 << 15

const row_bits = 11
const row_count = 1 << row_bits

// A row may start inside a byte, so a word of 64 bits holds this many of its pages.
const word_pages = 56

// The most rows that are looked up for a phrase.
const max_rows = 24

inline fn row_at(bytes: [u8], at: Size) -> Size {
  Int((bytes.load_le32(at) *% 0x9e37_79b1) >> (32 - row_bits))
}

// Replaces `out` with the table for a segment's pages, and returns the number of seams.
pub fn build(edit out: List<u8>, pages: [u8]) -> Size {
  page_count = pages.size / page_size
  if page_count > max_segment_pages { panic("the segment is too long") }
  size = row_count * page_count / 8
  out.clear()
  out.grow_to(size + 8, 0)

  // The rows are far apart in the table, so a word of each is filled at a time.
  var words = [u64(0); row_count], seam_count = 0
  for first in 0..page_count by word_pages {
    words.fill(0)
    for k in 0..min(word_pages, page_count - first) {
      page = pages.chunk(first + k, page_size)
      (start, end) = text_page.fresh_bounds(page) catch _ { panic("the page was just written") }
      for at in start..end - (piece_size - 1) { words[row_at(page, at)] |= u64(1) << k }
      seam_count += end.ceil_div(piece_size) - start.ceil_div(piece_size)
    }

    for row, word in words {
      bit = row * page_count + first
      out.store_le64(bit / 8, out.load_le64(bit / 8) | (word <<% (bit % 8)))
    }
  }

  out.truncate(size)
  seam_count
}

// The rows to look up for a phrase.
pub type Query { rows: List<Size> }

// Returns none for a phrase that could hide inside a piece.
pub fn Query.of(phrase: [u8]) -> Query? {
  if phrase.size < piece_size { return none }

  // Windows that overlap tend to be on the same pages, so those that don't are tried first.
  var rows = List<Size>()
  for first in [0, 2, 1, 3] {
    for at in first..=phrase.size - piece_size by piece_size {
      if rows.size == max_rows { break }
      rows.push_unique(row_at(phrase, at))
    }
  }

  Query { rows }
}

// Appends, in order, each page of a segment whose fresh text may have the phrase.
pub fn Query.find(
  self,
  pages: Pages,
  edit cache: Cache,
  segment: Segment,
  address: Size,
  edit found: List<Size>,
) {
  if segment.count > max_segment_pages { fail Unreadable.damaged }
  var words = List.filled_by(segment.count.ceil_div(word_pages), i => {
    (u64(1) << min(word_pages, segment.count - i * word_pages)) - 1
  })

  for row in @rows {
    bit = row * segment.count
    bytes = cache.view(pages, address + bit / 8, (bit % 8 + segment.count).ceil_div(8))
    left = keep_marked(edit words, bytes, bit % 8)

    // It would be quicker to search the pages that are left than to read another row.
    if left <= segment.count / (8 * page_size) { break }
  }

  for i, word in words {
    var left = word
    while left != 0 {
      found.push(segment.first + i * word_pages + left.trailing_zeros())
      left &= left - 1
    }
  }
}

// Keeps the pages that are in a row, which starts `shift` bits into its bytes. Returns how many.
simd fn keep_marked(edit words: [u64], row: [u8], shift: Size) -> Size {
  var count = 0
  for i, edit word in words {
    word &= row.load_le64(i * (word_pages / 8)) >> shift
    count += word.count_ones()
  }

  count
}
