// The index of seams, which are the places where two pieces meet. A piece is a reference, or up to
// 8 bytes of fresh text.
//
// An occurrence that isn't inside one piece has a first seam within it. That splits the phrase into
// a head, which ends a piece, and a tail, which follows the seam. So the seams are sorted twice:
//
//   by_tail  each seam's position, in the order of the text that follows it
//   by_head  each seam's row in by_tail, in the order of the piece before it, read backward
//
// For each way to split the phrase, a binary search finds a range of each, and the seams that are
// in both are the candidates. Only 15 bytes on each side are sorted on, which keeps the build fast
// however repetitive the text is. The text around the candidates is then searched for the whole
// phrase.
import ./columns { Column, partition_point }
import ./pages { Pages }
import /src/unreadable { Unreadable }
import ./stored_text { StoredText, Stretch }

pub const fresh_piece_size = 8
const key_size = 15

// Checking a candidate against the text costs about as much as scanning this many rows of by_head.
const rows_per_check = 200

pub type Seams { by_tail: Column, by_head: Column }

// Up to 15 bytes, padded with zeros, and then their count. Keys sort as their bytes do.
pub type Key = (u64, u64)

// A range of positions or of rows.
type Span { start: Size, end: Size }

fn Span.count(self) -> Int { @end - @start }

// Returns the piece that has the byte at `at`.
fn piece_at(stretch: Stretch, at: Size) -> Span {
  if not stretch.is_fresh { return Span { start: stretch.start, end: stretch.end } }
  start = at - (at - stretch.start) % fresh_piece_size
  Span { start, end: min(start + fresh_piece_size, stretch.end) }
}

pub fn tail_key(tail: [u8]) -> Key {
  var key = [u8(0); key_size + 1]
  size = min(tail.size, key_size)
  key[..size].copy_from(tail[..size])
  key[key_size] = u8(size)
  (key.load_be64(0), key.load_be64(8))
}

pub fn head_key(head: [u8]) -> Key {
  var key = [u8(0); key_size + 1]
  size = min(head.size, key_size)
  for i in 0..size { key[i] = head[head.size - 1 - i] }
  key[key_size] = u8(size)
  (key.load_be64(0), key.load_be64(8))
}

// Opens the columns at `at`, and moves `at` past them.
pub fn Seams.open(edit pages: Pages, edit at: Size) -> Seams {
  Seams { by_tail: Column.open(edit pages, edit at), by_head: Column.open(edit pages, edit at) }
}

// Returns, in order, the start of each occurrence that isn't wholly inside one reference.
pub fn Seams.find(self, edit pages: Pages, text: StoredText, phrase: [u8]) -> List<Size> {
  require not phrase.is_empty()

  var found = find_inside_fresh_pieces(edit pages, text, phrase)
  for span in merged(@spans_to_search(edit pages, text, phrase)) {
    for start in text.scan(edit pages, span.start, span.end, phrase) {
      if start + phrase.size > piece_at(text.stretch_at(edit pages, start), start).end {
        found.push(start)
      }
    }
  }

  found.sort_by_int(start => start)
  found
}

// Returns parts of the text, among which is each occurrence that crosses a seam.
fn Seams.spans_to_search(self, edit pages: Pages, text: StoredText, phrase: [u8]) -> List<Span> {
  // In a phrase such as "=====…", many splits have the same keys. They're looked up together.
  var splits = Map<(Key, Key), (Size, Size)>()
  for split in 1..phrase.size {
    keys = (head_key(phrase[..split]), tail_key(phrase[split..]))
    splits.get_or_insert(keys, (split, split)).1 = split
  }

  var spans = List<Span>()
  for _, (first, last) in splits {
    for seam in @candidates(edit pages, text, phrase[..first], phrase[first..]) {
      // Only an occurrence's first seam is needed, so its head is within one piece.
      piece = piece_at(text.stretch_at(edit pages, seam - 1), seam - 1)
      if seam - first < piece.start { continue }
      spans.push(Span {
        start: max(seam - last, piece.start),
        end: min(seam - first + phrase.size, text.size),
      })
    }
  }

  spans
}

// Joins the spans that overlap, so that no text is searched twice, and no occurrence is found
// twice.
fn merged(take spans: List<Span>) -> List<Span> {
  spans.sort_by_int(span => span.start)
  var joined = List<Span>()
  for span in spans {
    if edit joined.last() is some(last) and span.start < last.end {
      last.end = max(last.end, span.end)
    } else {
      joined.push(span)
    }
  }

  joined
}

fn find_inside_fresh_pieces(edit pages: Pages, text: StoredText, phrase: [u8]) -> List<Size> {
  if phrase.size > fresh_piece_size { return [] }
  var found = List<Size>(), stretch = Stretch { start: 0, end: 0, source: 0, is_fresh: true }
  for offset in text.scan_fresh(pages, phrase) {
    if not stretch.has_offset(offset) { stretch = text.stretch_at_offset(edit pages, offset) }
    start = stretch.start + (offset - stretch.source)
    if start + phrase.size <= piece_at(stretch, start).end { found.push(start) }
  }

  found
}

// Returns, in order, some seams that include all those between this head and this tail.
fn Seams.candidates(
  self,
  edit pages: Pages,
  text: StoredText,
  head: [u8],
  tail: [u8],
) -> List<Size> {
  tails = rows_with_prefix(@by_tail.count, tail.first_items(key_size), (row, size, edit key) => {
    seam = @seam(edit pages, text, row)
    text.read(edit pages, seam, min(seam + size, text.size), edit key)
  })

  if tails.count() == 0 { return [] }
  backward = head.last_items(key_size).reversed()
  heads = rows_with_prefix(@by_head.count, backward, (row, size, edit key) => {
    seam = @seam(edit pages, text, @by_head.get(edit pages, row))
    start = piece_at(text.stretch_at(edit pages, seam - 1), seam - 1).start
    text.read(edit pages, max(seam - size, start), seam, edit key)
    key.reverse()
  })

  var seams = List<Size>()
  if heads.count() > tails.count() * rows_per_check {
    for row in tails.start..tails.end { seams.push(@seam(edit pages, text, row)) }
  } else {
    for head_row in heads.start..heads.end {
      row = @by_head.get(edit pages, head_row)
      if tails.start <= row < tails.end { seams.push(@seam(edit pages, text, row)) }
    }
  }

  seams.sort_by_int(seam => seam)
  seams
}

fn Seams.seam(self, edit pages: Pages, text: StoredText, row: Size) -> Size {
  seam = @by_tail.get(edit pages, row)
  if not (0 < seam < text.size) { fail Unreadable.damaged }
  seam
}

// Searches sorted rows. `read_key` is given a row, the most bytes that are wanted, and an empty
// list.
fn rows_with_prefix<E>(
  count: Size,
  prefix: [u8],
  read_key: fn(Size, Size, edit List<u8>) fails E,
) -> Span {
  var key = List<u8>(), first_above = count
  start = partition_point(0, count, row => {
    key.clear()
    read_key(row, prefix.size, edit key)
    if prefix.less(key) { first_above = row }
    key.less(prefix)
  })

  end = partition_point(start, first_above, row => {
    key.clear()
    read_key(row, prefix.size, edit key)
    key[..] == prefix
  })

  Span { start, end }
}
