// An archive is the stored text, the two indexes of seams and the table of copies, in checksummed
// pages. It ends with a list of numbers that say where those are, and then the count of the
// numbers.
//
// Each occurrence of a phrase either lies inside one reference or doesn't. If it doesn't, it's an
// original, and the seams find it. If it does, it's a repeat of exactly one earlier occurrence, and
// the table of copies leads to it from there. So the trees have each occurrence once.
import io
import ./copies { Copies, CopyReader }
import ./joints { JointTable }
import ./numbers { position_width }
import ./pages { Cache, Pages, page_size }
import ./pieces { Depth }
import ./stored_text { Segment, StoredText, TextReader }
import ./unreadable { Unreadable }

pub type Phrase = List<u8> where it.size > 0

pub data Contents {
  text: StoredText,
  fresh_tables: List<Size>,  // The address of each segment's table of seams.
  joint_tables: List<JointTable>,
  copies: Copies,
}

// Returns the archive's last bytes. They start with the number of pages before them, so that no
// shorter file can pass for an archive.
pub fn Contents.encode(self, pages_before: Size) -> List<u8> {
  var list: List<Size> = [pages_before, @text.size, @text.max_depth, @text.directory]
  list.extend([@copies.message_count, @copies.records, @copies.directory, @text.segments.size])
  for i, segment in @text.segments {
    list.extend([segment.count, segment.place, @fresh_tables[i]])
  }

  for table in @joint_tables { list.extend([table.start, table.count, table.address]) }
  list.push(list.size)
  var out = List<u8>()
  for number in list { numbers.append(edit out, number, position_width) }
  out
}

pub type Archive { pub readonly pages: Pages, pub readonly contents: Contents }

pub fn Archive.open(take pages: Pages) -> Archive {
  var cache = Cache.new(16)
  last = pages.count * page_size - position_width
  count = cache.number(pages, last, position_width)
  start = Size.of(last - count * position_width) else fail Unreadable.damaged
  list = List.filled_by(count, i => cache.number(pages, start + i * position_width, position_width))
  [pages_before, size, depth, directory, message_count, records, by_message, segment_count, ..] =
    list else fail Unreadable.damaged
  rest = list[8..]
  if not (0 <= start / page_size - pages_before <= 1)
      or records > by_message
      or message_count > pages.count * page_size
      or rest.size % 3 != 0
      or 3 * segment_count > rest.size {
    fail Unreadable.damaged
  }

  var segments = List<Segment>(), fresh_tables = List<Size>(), first = 0
  for row in rest[..3 * segment_count].chunks(3) {
    if first + row[0] > pages.count { fail Unreadable.damaged }
    segments.push(Segment { first, count: row[0], place: row[1] })
    fresh_tables.push(row[2])
    first += row[0]
  }

  max_depth = Depth.of(depth) else fail Unreadable.damaged
  contents = Contents {
    text: StoredText { size, max_depth, segments, directory },
    fresh_tables,
    joint_tables: rest[3 * segment_count..].chunks(3)
      .map(row => { JointTable { start: row[0], count: row[1], address: row[2] } }),
    copies: Copies { message_count, records, directory: by_message },
  }

  Archive { pages, contents }
}

// Returns the same archive through another handle, or none if that's open on a different file.
pub fn Archive.through(self, take file: io.File) -> Archive? {
  Archive { pages: try @pages.through(file), contents: @contents }
}

pub fn Archive.message_count(self) -> Size { @contents.copies.message_count }

// `max_cached` is in pages.
pub fn Archive.text_reader(self, max_cached: Size) -> TextReader {
  TextReader.new(@pages, @contents.text, max_cached)
}

pub fn Archive.copy_reader(self) -> CopyReader { CopyReader.new(@pages, @contents.copies) }
