// Reads the index of fresh seams that the second and third formats have. Its pieces are of 4 bytes.
//
// Each segment of the text has a table that leads from the bytes around a seam to its page. An
// occurrence of 4 bytes or more in a run of fresh text always touches the start of a piece. A
// phrase can lie across the pieces in four ways, and each is looked up.
part proofs/fresh_seams

import /src/numbers { bits_for }
import /src/pages { Cache, Pages, page_size }
import /src/seam_table { Pattern, Shape, Table }
import /src/stored_text { Segment }
import /src/unreadable { Unreadable }

const piece_size = 4
const max_segment_pages = 1 << 15

const pieces_per_page = page_size / piece_size

// Searching a page costs about as much as testing this many entries.
const entries_per_page = 500

// The most seams of a phrase that are considered and looked up, for each way that it can lie.
const max_ranked = 12
const max_lookups = 4

fn shape_for(page_count: Size) -> Shape {
  if page_count > max_segment_pages { fail Unreadable.damaged }
  place_bits = bits_for(max(page_count - 1, 0))
  Shape { bucket_bits: place_bits + 2, place_bits, entry_width: 4 }
}

// A signature has the low bits of 8 bytes, which tell letters apart. First come those of the piece
// after the seam, and then those of the 3 bytes before it and the 1 after it.
inline fn piece_bits(piece: u32) -> u32 {
  ((piece & 31) << 14) | ((piece & 0x1f00) << 1) | ((piece >> 12) & 0x1f0) | ((piece >> 24) & 15)
}

inline fn nearby_bits(before: u32, after: u32) -> u32 {
  ((before >> 13) & 0x7800) | ((before >> 9) & 0x780) | ((after & 7) << 4) | ((before >> 8) & 15)
}

inline fn signature(piece: u32, nearby: u32) -> u64 { (u64(piece) <<% 45) | (u64(nearby) <<% 30) }

// The signature that those releases stored for a page's seam.
spec fn signature_in(page: [u8], k: Int) -> u64 {
  require page.size == page_size, 1 <= k < pieces_per_page

  after = if k + 1 < pieces_per_page { page.load_le32(4 * k + 4) } else { 0 }
  signature(piece_bits(page.load_le32(4 * k)), nearby_bits(page.load_le32(4 * k - 4), after))
}

// A seam's signature fits the pattern that's looked up for any phrase that lies across it.
pub proof fn no_seam_is_ruled_out(page: List<u8>, k: Size, phrase: List<u8>, seam: Size) {
  require page.size == page_size, 1 <= k < pieces_per_page, appears_at(page, phrase, 4 * k - seam)
  claim pattern_at(phrase, seam).fits(signature_in(page, k))

  spec (bytes, known) = around_seam(phrase, seam)
  spec after = if k + 1 < pieces_per_page { page.load_le32(4 * k + 4) } else { 0 }
  masked_load(page, 4 * k - 4, bytes, known, 0)
  masked_load(page, 4 * k, bytes, known, 4)
  if k + 1 < pieces_per_page { masked_load(page, 4 * k + 4, bytes, known, 8) }
  prove after & known.load_le32(8) == bytes.load_le32(8)
  masked_signature(
    page.load_le32(4 * k - 4),
    page.load_le32(4 * k),
    after,
    known.load_le32(0),
    known.load_le32(4),
    known.load_le32(8),
  )
}

// What to look up for a phrase: for each way that it can lie, some of its seams.
pub type Query { ways: List<List<Pattern>> }

// Returns none for a phrase that could hide inside a piece.
pub fn Query.of(phrase: [u8]) -> Query? {
  if phrase.size < piece_size { return none }
  ways = List.filled_by(piece_size, first => {
    var patterns = List<Pattern>()
    for seam in first..min(phrase.size, max_ranked * piece_size) by piece_size {
      patterns.push(pattern_at(phrase, seam))
    }

    patterns
  })

  Query { ways }
}

// Keeps the seams that will take least work, going by one segment's table, with the best first.
pub fn Query.rank(edit self, pages: Pages, edit cache: Cache, segment: Segment, address: Size) {
  table = Table { shape: shape_for(segment.count), address }
  for edit patterns in @ways {
    if patterns.size < 2 { continue }
    var ranked = patterns.map(pattern => {
      rows = table.rows(pages, edit cache, pattern).count() + 1

      // A bit of a letter tells a little less than a whole bit would.
      telling_bits = (pattern.known <<% table.shape.bucket_bits).count_ones() * 3 / 4
      (rows + ((rows * entries_per_page) >> telling_bits), pattern)
    })

    ranked.sort_by(((work, _)) => work)
    patterns = ranked.first_items(max_lookups).map(((_, pattern)) => pattern)
  }
}

fn pattern_at(phrase: [u8], seam: Size) -> Pattern {
  (bytes, known) = around_seam(phrase, seam)
  Pattern { known: signature_of(known), bits: signature_of(bytes) }
}

// Returns the phrase's bytes in the three pieces around a seam, and a mask of those that it has.
fn around_seam(phrase: [u8], seam: Size) -> ([u8; 3 * piece_size], [u8; 3 * piece_size]) {
  claim every k in 0..3 * piece_size {
    byte = phrase.get(seam + k - piece_size)
    result.0[k] == (byte else 0) and result.1[k] == if byte is none { 0 } else { 255 }
  }

  var bytes = [u8(0); 3 * piece_size], known = [u8(0); 3 * piece_size]
  for k in 0..bytes.size {
    if phrase.get(seam + k - piece_size) is some(byte) { (bytes[k], known[k]) = (byte, 255) }
  }

  (bytes, known)
}

fn signature_of(bytes: [u8]) -> u64 {
  signature(piece_bits(bytes.load_le32(4)), nearby_bits(bytes.load_le32(0), bytes.load_le32(8)))
}

// Appends, in order, each page of a segment whose fresh text may have the phrase.
pub fn Query.find(
  self,
  pages: Pages,
  edit cache: Cache,
  segment: Segment,
  address: Size,
  edit found: List<Size>,
) {
  table = Table { shape: shape_for(segment.count), address }
  var all = List<Size>(), candidates = List<Size>(), others = List<Size>()
  for patterns in @ways {
    for i, pattern in patterns {
      if i > 0 and candidates.size < 2 { break }
      rows = table.rows(pages, edit cache, pattern)
      if i == 0 {
        candidates.clear()
        table.find(pages, edit cache, pattern, rows, edit candidates)
      } else if rows.count() < candidates.size * entries_per_page {
        others.clear()
        table.find(pages, edit cache, pattern, rows, edit others)
        marked = marks_for(others, table.shape)
        candidates.retain(page => ((marked[page / 64] >> (page % 64)) & 1) == 1)
      }
    }

    all.extend(candidates)
  }

  if all.is_empty() { return }
  for i, word in marks_for(all, table.shape) {
    var left = word
    while left != 0 {
      page = 64 * i + left.trailing_zeros()
      if page >= segment.count { fail Unreadable.damaged }
      found.push(segment.first + page)
      left &= left - 1
    }
  }
}

// Returns a bit for each page, which is set for these.
fn marks_for(pages: [Size], shape: Shape) -> List<u64> {
  var marks = List.filled((1 << shape.place_bits).ceil_div(64), u64(0))
  for page in pages { marks[page / 64] |= u64(1) << (page % 64) }
  marks
}
