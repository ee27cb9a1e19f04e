// The first format's writer. Only tests need it now, to try that format's reader, and to have a
// model to compare the current format with.
import parallel
import /src/mail { Mail }
import /src/pieces { Depth, Reference }
import /src/parser_model
import ./archive { Archive }
import ./copies { fanout }
import ./pages { Pages, checksum, page_size, signature }
import ./seams { Key, fresh_piece_size, head_key, tail_key }
import ./columns { packed_size, spare_size }

pub fn file_of(mail: Mail, max_depth: Depth) -> List<u8> {
  references = parser_model.find_references(mail, max_depth)
  var file = copy signature.bytes
  write_text(edit file, mail, references, max_depth)
  _ = write_seams(edit file, mail.text, references)
  write_copies(edit file, references)
  seal(edit file)
  file
}

pub fn archive_of(mail: Mail, max_depth: Depth) -> Archive {
  Archive.open(Pages.in_memory(file_of(mail, max_depth)))
}

// Where the first column starts in the pages that `pages_of` makes.
pub const first_column: Size = signature.size

pub fn pages_of(write: fn(edit List<u8>)) -> Pages {
  var file = copy signature.bytes
  write(edit file)
  seal(edit file)
  Pages.in_memory(file)
}

// Appends the checksums, which makes the contents a whole file.
pub fn seal(edit contents: List<u8>) {
  var checksums = List<u8>()
  for page in 0..contents.size.ceil_div(page_size) {
    checksums.put_le32(checksum(page, contents.chunk_up_to(page, page_size)))
  }

  contents.append(checksums)
}

pub fn write_column(edit out: List<u8>, numbers: [Size]) {
  width = max(u64(numbers.max() else 0).bit_width(), 1)
  out.put_le64(u64(numbers.size))
  out.put_le64(u64(width))
  start = out.size
  out.grow_by(packed_size(numbers.size, width), 0)

  var at = start, pending = u64(0), pending_bits = 0
  for number in numbers {
    pending |= u64(number) << pending_bits
    pending_bits += width
    out.store_le64(at, pending)
    at += pending_bits / 8
    pending >>= pending_bits / 8 * 8
    pending_bits %= 8
  }
}

// Writes a column whose numbers are whole bytes.
pub fn write_bytes(edit out: List<u8>, bytes: [u8]) {
  out.put_le64(u64(bytes.size))
  out.put_le64(8)
  out.extend(bytes)
  out.grow_by(spare_size, 0)
}

const references_per_block = 4

pub fn write_text(edit out: List<u8>, mail: Mail, references: [Reference], max_depth: Depth) {
  var fresh = List<u8>(), starts = List<Size>(), fresh_before = List<Size>(), done = 0
  for reference in references {
    fresh.extend(mail.text[done..reference.start])
    starts.push(reference.start)
    fresh_before.push(fresh.size)
    done = reference.end()
  }

  fresh.extend(mail.text[done..])
  starts.push(mail.text.size)
  fresh_before.push(fresh.size)

  block_bits = u64(mail.text.size * references_per_block / starts.size).bit_width()
  var directory = List<Size>()
  for i, start in starts { directory.grow_to((start >> block_bits) + 1, i) }
  directory.push(starts.size)

  out.put_le64(u64(max_depth))
  out.put_le64(u64(block_bits))
  write_column(edit out, mail.bounds)
  write_column(edit out, starts)
  write_column(edit out, directory)
  write_column(edit out, fresh_before)
  write_column(edit out, references.map(reference => reference.source))
  write_bytes(edit out, fresh)
}

type Entry { key: Key, value: Size }

// Writes the index, and returns the number of seams.
pub fn write_seams(edit out: List<u8>, text: [u8], references: [Reference]) -> Size {
  starts = piece_starts(text.size, references)
  count = max(starts.size - 1, 0)

  // Seam i is where piece i ends and piece i + 1 starts.
  var entries =
    parallel.filled_by(count, i => Entry { key: tail_key(text[starts[i + 1]..]), value: i })
  parallel.sort_with(edit entries, (a, b) => a.key < b.key)
  write_column(edit out, parallel.map(entries, entry => starts[entry.value + 1]))

  entries.parallel_each((row, edit entry) => {
    piece = text[starts[entry.value]..starts[entry.value + 1]]
    entry = Entry { key: head_key(piece), value: row }
  })

  parallel.sort_with(edit entries, (a, b) => a.key < b.key)
  write_column(edit out, entries.map(entry => entry.value))
  count
}

fn piece_starts(text_size: Size, references: [Reference]) -> List<Size> {
  var starts = List<Size>(), done = 0
  for reference in references {
    for start in done..reference.start by fresh_piece_size { starts.push(start) }
    starts.push(reference.start)
    done = reference.end()
  }

  for start in done..text_size by fresh_piece_size { starts.push(start) }
  starts
}

pub fn write_copies(edit out: List<u8>, references: [Reference]) {
  var order = List.filled_by(references.size, i => (references[i].source, Size(i)))
  parallel.sort_by_int(edit order, ((source, _)) => source)
  write_column(edit out, order.map(((_, index)) => index))

  var starts = order.map(((source, _)) => source)
  var ends = order.map(((_, index)) => Size(references[index].source_end()))
  while starts.size > fanout {
    starts = starts.chunks(fanout).map(group => group[0])
    ends = ends.chunks(fanout).map(group => group.max() else panic("a chunk is never empty"))
    write_column(edit out, starts)
    write_column(edit out, ends)
  }
}
