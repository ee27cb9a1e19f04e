// The index of seams, which are the places where two pieces meet. A piece is a reference, or up to
// 8 bytes of fresh text.
//
// An occurrence that isn't inside one piece has a first seam within it. That splits the phrase into
// a head, which ends a piece, and a tail, which follows the seam. So the seams are sorted twice:
//
//   by_tail  each seam's position, in the order of the text that follows it
//   by_head  each seam's row in by_tail, in the order of the piece before it, read backward
//
// For each way to split the phrase, a binary search finds a range of each, and the seams that are
// in both are the candidates. Only 15 bytes on each side are sorted on, which keeps the build fast
// however repetitive the text is. Candidates are then compared with the whole phrase.
import parallel
import ./columns { Column, partition_point }
import ./pages { Pages, Unreadable }
import ./pieces { Reference }
import ./stored_text { StoredText, Stretch }

const fresh_piece_size = 8
const key_size = 15

// Checking a candidate against the text costs about as much as scanning this many rows of by_head.
const rows_per_check = 200
const compared_at_once = 64

pub type Seams { by_tail: Column, by_head: Column }

// Up to 15 bytes, padded with zeros, and then their count. Keys sort as their bytes do.
type Key = (u64, u64)

type Entry { key: Key, value: Size }

// Writes the index, and returns the number of seams.
pub fn write(edit out: List<u8>, text: [u8], references: [Reference]) -> Size {
  starts = piece_starts(text.size, references)
  count = max(starts.size - 1, 0)

  // Seam i is where piece i ends and piece i + 1 starts.
  var entries =
    parallel.filled_by(count, i => Entry { key: tail_key(text[starts[i + 1]..]), value: i })
  parallel.sort_with(edit entries, (a, b) => a.key < b.key)
  columns.write(edit out, parallel.map(entries, entry => starts[entry.value + 1]))

  entries.parallel_each((row, edit entry) => {
    piece = text[starts[entry.value]..starts[entry.value + 1]]
    entry = Entry { key: head_key(piece), value: row }
  })

  parallel.sort_with(edit entries, (a, b) => a.key < b.key)
  columns.write(edit out, entries.map(entry => entry.value))
  count
}

fn piece_starts(text_size: Size, references: [Reference]) -> List<Size> {
  var starts = List<Size>(), done = 0
  for reference in references {
    for start in done..reference.start by fresh_piece_size { starts.push(start) }
    starts.push(reference.start)
    done = reference.end()
  }

  for start in done..text_size by fresh_piece_size { starts.push(start) }
  starts
}

// Returns the start of the piece that has the byte at `at`.
fn piece_start(stretch: Stretch, at: Size) -> Size {
  if stretch.is_fresh { at - (at - stretch.start) % fresh_piece_size } else { stretch.start }
}

fn tail_key(tail: [u8]) -> Key {
  var key = [u8(0); key_size + 1]
  size = min(tail.size, key_size)
  key[..size].copy_from(tail[..size])
  key[key_size] = u8(size)
  (key.load_be64(0), key.load_be64(8))
}

fn head_key(head: [u8]) -> Key {
  var key = [u8(0); key_size + 1]
  size = min(head.size, key_size)
  for i in 0..size { key[i] = head[head.size - 1 - i] }
  key[key_size] = u8(size)
  (key.load_be64(0), key.load_be64(8))
}

// Opens the columns at `at`, and moves `at` past them.
pub fn Seams.open(edit pages: Pages, edit at: Size) -> Seams {
  Seams { by_tail: Column.open(edit pages, edit at), by_head: Column.open(edit pages, edit at) }
}

// Returns, in order, the start of each occurrence that isn't wholly inside one reference.
pub fn Seams.find(self, edit pages: Pages, text: StoredText, phrase: [u8]) -> List<Size> {
  require not phrase.is_empty()

  var found = find_inside_fresh_pieces(edit pages, text, phrase), scratch = List<u8>()
  for split in 1..phrase.size {
    for seam in @candidates(edit pages, text, phrase[..split], phrase[split..]) {
      if not (split <= seam <= text.size - (phrase.size - split)) { continue }

      // An occurrence may cross many seams, and is counted only at its first.
      start = seam - split
      if start < piece_start(text.stretch_at(edit pages, seam - 1), seam - 1) { continue }
      if has_phrase_at(edit pages, text, start, phrase, edit scratch) { found.push(start) }
    }
  }

  found.sort_by_int(start => start)
  found
}

fn find_inside_fresh_pieces(edit pages: Pages, text: StoredText, phrase: [u8]) -> List<Size> {
  if phrase.size > fresh_piece_size { return [] }
  var found = List<Size>(), stretch = Stretch { start: 0, end: 0, source: 0, is_fresh: true }
  for offset in text.scan_fresh(pages, phrase) {
    if not stretch.has_offset(offset) { stretch = text.stretch_at_offset(edit pages, offset) }
    start = stretch.start + (offset - stretch.source)
    piece_end = min(piece_start(stretch, start) + fresh_piece_size, stretch.end)
    if start + phrase.size <= piece_end { found.push(start) }
  }

  found
}

// Returns, in order, some seams that include all those between this head and this tail.
fn Seams.candidates(
  self,
  edit pages: Pages,
  text: StoredText,
  head: [u8],
  tail: [u8],
) -> List<Size> {
  tails = rows_with_prefix(@by_tail.count, tail.first_items(key_size), (row, size, edit key) => {
    seam = @seam(edit pages, text, row)
    text.read(edit pages, seam, min(seam + size, text.size), edit key)
  })

  if tails.count() == 0 { return [] }
  backward = head.last_items(key_size).reversed()
  heads = rows_with_prefix(@by_head.count, backward, (row, size, edit key) => {
    seam = @seam(edit pages, text, @by_head.get(edit pages, row))
    start = piece_start(text.stretch_at(edit pages, seam - 1), seam - 1)
    text.read(edit pages, max(seam - size, start), seam, edit key)
    key.reverse()
  })

  var seams = List<Size>()
  if heads.count() > tails.count() * rows_per_check {
    for row in tails.start..tails.end { seams.push(@seam(edit pages, text, row)) }
  } else {
    for head_row in heads.start..heads.end {
      row = @by_head.get(edit pages, head_row)
      if tails.start <= row < tails.end { seams.push(@seam(edit pages, text, row)) }
    }
  }

  seams.sort_by_int(seam => seam)
  seams
}

fn Seams.seam(self, edit pages: Pages, text: StoredText, row: Size) -> Size {
  seam = @by_tail.get(edit pages, row)
  if not (0 < seam < text.size) { fail Unreadable.damaged }
  seam
}

type Rows { start: Size, end: Size }

fn Rows.count(self) -> Int { @end - @start }

// Searches sorted rows. `read_key` is given a row, the most bytes that are wanted, and an empty
// list.
fn rows_with_prefix<E>(
  count: Size,
  prefix: [u8],
  read_key: fn(Size, Size, edit List<u8>) fails E,
) -> Rows {
  var key = List<u8>(), first_above = count
  start = partition_point(0, count, row => {
    key.clear()
    read_key(row, prefix.size, edit key)
    if prefix.less(key) { first_above = row }
    key.less(prefix)
  })

  end = partition_point(start, first_above, row => {
    key.clear()
    read_key(row, prefix.size, edit key)
    key[..] == prefix
  })

  Rows { start, end }
}

// This compares a part at a time, so that a near miss of a long phrase is cheap.
fn has_phrase_at(
  edit pages: Pages,
  text: StoredText,
  start: Size,
  phrase: [u8],
  edit scratch: List<u8>,
) -> Bool {
  for offset in 0..phrase.size by compared_at_once {
    part = phrase[offset..].first_items(compared_at_once)
    scratch.clear()
    text.read(edit pages, start + offset, start + offset + part.size, edit scratch)
    if scratch[..] != part { return false }
  }

  true
}
