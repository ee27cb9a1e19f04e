// The index of the seams inside fresh text, which is cut into pieces of 4 bytes.
//
// A seam is known by its four windows, which are the stretches of 4 bytes that include the first
// byte of its piece. However a phrase of that size or more lies in a run of fresh text, each of its
// own windows is one of those.
//
// Each segment of the text has a table of 2,048 rows, one after another with no padding. A row has
// a bit for each page, which is set if a seam there has a window that hashes to that row. So only
// the pages that are in the rows of all a phrase's windows can have it. That's about a byte for
// each seam, and in a club's mail each row rules out two pages in three.
part proofs/fresh_seams

import ./pages { Cache, Pages, has_at, page_size }
import ./stored_text { Segment }
import ./text_page
import ./unreadable { Unreadable }

pub const piece_size = 4
pub const max_segment_pages = 1 << 15

const row_bits = 11
const row_count = 1 << row_bits

// A row may start inside a byte, so a word of 64 bits holds this many of its pages.
const word_pages = 56

// The most rows that are looked up for a phrase.
const max_rows = 24

type Row = Int where 0 <= it < row_count

inline fn row_of(window: u32) -> Row { Int((window *% 0x9e37_79b1) >> (32 - row_bits)) }

spec fn is_set(bytes: [u8], bit: Int) -> Bool {
  0 <= bit < 8 * bytes.size and has_bit(bytes[bit / 8], bit % 8)
}

// In a table of `page_count` pages, a page is in a row.
spec fn is_in_row(table: [u8], page_count: Int, row: Int, number: Int) -> Bool {
  is_set(table, row * page_count + number)
}

// A page's fresh bytes have a window that hashes to this row. Its header has their start at byte
// 20, and their end at byte 22.
spec fn has_window(page: [u8], row: Int) -> Bool {
  page.size == page_size
    and any at in Int(page.load_le16(20))..min(page.load_le16(22), page_size) - 3 {
      row_of(page.load_le32(at)) == row
    }
}

// Replaces `out` with the table for a segment's pages, and returns the number of seams.
pub fn build(edit out: List<u8>, pages: [u8]) -> Size {
  // Each page is in the row of each of its windows, and the table is a quarter of the pages' size.
  claim has_pages(out, pages, pages.size / page_size)
  claim out.size == pages.size / page_size * 256

  page_count = pages.size / page_size
  if page_count > max_segment_pages { panic("the segment is too long") }
  size = row_count * page_count / 8
  out.clear()
  out.grow_to(size + 8, 0)

  // The rows are far apart in the table, so a word of each is filled at a time.
  var words = [u64(0); row_count], seam_count = 0
  for first in 0..page_count by word_pages {
    invariant out.size == size + 8 and has_pages(out, pages, min(first, page_count))

    words.fill(0)
    count = min(word_pages, page_count - first)
    for k in 0..count {
      invariant every done in 0..k { is_marked(words, done, page_at(pages, first + done)) }

      seam_count += mark(edit words, k, pages.chunk(first + k, page_size))
    }

    add_words(edit out, words, page_count, first)
  }

  out.truncate(size)
  seam_count
}

spec fn page_at(pages: [u8], number: Int) -> [u8] {
  if 0 <= number < pages.size / page_size { pages.chunk(number, page_size) } else { [] }
}

// The first `count` of a segment's pages are in the rows of all their windows.
spec fn has_pages(table: [u8], pages: [u8], count: Int) -> Bool {
  every number in 0..count {
    every row in 0..row_count {
      if has_window(page_at(pages, number), row) {
        is_in_row(table, pages.size / page_size, row, number)
      }
    }
  }
}

spec fn is_marked(words: [u64], k: Int, page: [u8]) -> Bool {
  every row, word in words {
    if has_window(page, row) { has_bit(word, k) }
  }
}

// Sets bit `k` in the word of each row that a page is in, and returns the number of its seams.
fn mark(edit words: [u64; row_count], k: Size, page: [u8]) -> Int {
  require k < word_pages, page.size == page_size
  claim is_marked(words, k, page)
  claim every row, word in words { word & (old words)[row] == (old words)[row] }

  (start, end) = text_page.fresh_bounds(page) catch _ { panic("the page was just written") }
  for at in start..end - (piece_size - 1) {
    invariant every done in start..at { has_bit(words[row_of(page.load_le32(done))], k) }

    words[row_of(page.load_le32(at))] |= u64(1) << k
  }

  end.ceil_div(piece_size) - start.ceil_div(piece_size)
}

// Adds a word to each row of a table, for the pages from `first` on.
fn add_words(edit table: [u8], words: [u64; row_count], page_count: Size, first: Size) {
  claim table.size == old table.size
  claim every bit: Int {
    if is_set(old table, bit) { is_set(table, bit) }
  }

  claim every row, word in words {
    every k in 0..word_pages {
      if has_bit(word, k) { is_in_row(table, page_count, row, first + k) }
    }
  }

  for row, word in words { add_word(edit table, row * page_count + first, word) }
}

inline fn add_word(edit bytes: [u8], start: Size, word: u64) {
  claim bytes.size == old bytes.size
  claim every bit: Int {
    if is_set(old bytes, bit) { is_set(bytes, bit) }
  }

  claim every k in 0..word_pages {
    if has_bit(word, k) { is_set(bytes, start + k) }
  }

  bytes.store_le64(start / 8, bytes.load_le64(start / 8) | (word <<% (start % 8)))
}

// The rows to look up for a phrase.
pub type Query { rows: List<Row> }

// Each row is that of one of the phrase's windows.
spec fn are_rows_of(rows: [Row], phrase: [u8]) -> Bool {
  every row in rows {
    any at in 0..phrase.size - 3 { row_of(phrase.load_le32(at)) == row }
  }
}

// Returns none for a phrase that could hide inside a piece.
pub fn Query.of(phrase: [u8]) -> Query? {
  claim (result is none) == (phrase.size < 4)
  claim if result is some(query) { are_rows_of(query.rows, phrase) }

  if phrase.size < piece_size { return none }

  // Windows that overlap tend to be on the same pages, so those that don't are tried first.
  var rows = List<Row>()
  for first in [0, 2, 1, 3] {
    invariant are_rows_of(rows, phrase)

    for at in first..=phrase.size - piece_size by piece_size {
      if rows.size == max_rows { break }
      rows.push_unique(row_of(phrase.load_le32(at)))
    }
  }

  Query { rows }
}

// A page is in each of the rows.
spec fn Query.fits(self, table: [u8], page_count: Int, number: Int) -> Bool {
  every row in @rows { is_in_row(table, page_count, row, number) }
}

// A page whose fresh bytes have a phrase is in each row that's looked up for it.
pub proof fn no_page_is_ruled_out(
  table: List<u8>,
  pages: List<u8>,
  number: Size,
  query: Query,
  phrase: List<u8>,
  at: Size,
) {
  spec (page, page_count) = (page_at(pages, number), pages.size / page_size)

  require number < page_count, has_pages(table, pages, page_count), are_rows_of(query.rows, phrase)
  require appears_at(page, phrase, at),
    page.load_le16(20) <= at,
    at + phrase.size <= page.load_le16(22)

  claim query.fits(table, page_count, number)
}

// Appends, in order, each page of a segment whose fresh text may have the phrase.
pub fn Query.find(
  self,
  pages: Pages,
  edit cache: Cache,
  segment: Segment,
  address: Size,
  edit found: List<Size>,
) {
  // If the file has the table at that address, no page that's in all the rows is left out.
  claim (old found).is_prefix_of(found)
  claim every file: List<u8> {
    if succeeds and pages.come_from(file) and (old cache).agrees_with(file) {
      cache.agrees_with(file) and every table: List<u8> {
        every number in 0..segment.count {
          if has_at(file, address, table) and @fits(table, segment.count, number) {
            has_page(found, segment.first + number)
          }
        }
      }
    }
  }

  if segment.count > max_segment_pages { fail Unreadable.damaged }
  var words = words_for(segment.count)
  for row in @rows {
    invariant every file: List<u8> {
      if pages.come_from(file) and (old cache).agrees_with(file) {
        cache.agrees_with(file) and every table: List<u8> {
          every number in 0..segment.count {
            if has_at(file, address, table) and @fits(table, segment.count, number) {
              is_among(words, number)
            }
          }
        }
      }
    }

    left = keep_row(edit words, pages, edit cache, address, segment.count, row)

    // It would be quicker to search the pages that are left than to read another row.
    if left <= segment.count / (8 * page_size) { break }
  }

  add_pages(edit found, words, segment.first)
}

spec fn has_page(found: [Size], page: Int) -> Bool {
  any other in found { other == page }
}

// The words have a bit for each page, and this one's is set.
spec fn is_among(words: [u64], number: Int) -> Bool {
  0 <= number < word_pages * words.size and has_bit(words[number / word_pages], number % word_pages)
}

fn words_for(page_count: Size) -> List<u64> {
  claim every number in 0..page_count { is_among(result, number) }

  List.filled_by(page_count.ceil_div(word_pages), i => {
    (u64(1) << min(word_pages, page_count - i * word_pages)) - 1
  })
}

fn add_pages(edit found: List<Size>, words: [u64], first: Size) {
  claim (old found).is_prefix_of(found)
  claim every number: Int {
    if is_among(words, number) { has_page(found, first + number) }
  }

  for i, word in words {
    var left = word
    while left != 0 {
      invariant every number in 0..(i + 1) * word_pages {
        if is_among(words, number) {
          has_page(found, first + number)
            or (number >= i * word_pages and has_bit(left, number % word_pages))
        }
      }

      found.push(first + i * word_pages + left.trailing_zeros())
      left &= left - 1
    }
  }
}

// Keeps the pages that are in a row of the table at `address`, and returns how many those are.
fn keep_row(
  edit words: [u64],
  pages: Pages,
  edit cache: Cache,
  address: Size,
  page_count: Size,
  row: Row,
) -> Size {
  claim every file: List<u8> {
    if succeeds and pages.come_from(file) and (old cache).agrees_with(file) {
      cache.agrees_with(file) and every table: List<u8> {
        every number in 0..page_count {
          if has_at(file, address, table)
              and is_in_row(table, page_count, row, number)
              and is_among(old words, number) {
            is_among(words, number)
          }
        }
      }
    }
  }

  start = row * page_count
  bytes = cache.view(pages, address + start / 8, (start % 8 + page_count).ceil_div(8))
  keep_marked(edit words, bytes, start % 8)
}

// The row starts `shift` bits into its bytes.
simd fn keep_marked(edit words: [u64], row: [u8], shift: Size) -> Size {
  require shift < 8
  claim words.size == old words.size
  claim every i, word in words {
    every k in 0..word_pages {
      has_bit(word, k) == (has_bit((old words)[i], k) and is_set(row, shift + i * word_pages + k))
    }
  }

  var count = 0
  for i, edit word in words {
    word &= word_at(row, i * (word_pages / 8), shift)
    count += word.count_ones()
  }

  count
}

inline fn word_at(bytes: [u8], at: Size, shift: Size) -> u64 {
  require shift < 8
  claim every k in 0..word_pages { has_bit(result, k) == is_set(bytes, 8 * at + shift + k) }

  proof bits_of_load(bytes, at)
  bytes.load_le64(at) >> shift
}
