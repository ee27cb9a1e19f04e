// An archive is a stamp, the stored text, the two indexes of seams and the table of copies, in
// checksummed pages. It ends with a list of numbers that say where those are and which format this
// is, and then the count of the numbers.
//
// Each occurrence of a phrase either lies inside one reference or doesn't. If it doesn't, it's an
// original, and the seams find it. If it does, it's a repeat of exactly one earlier occurrence, and
// the table of copies leads to it from there. So the trees have each occurrence once.
import io
import ./copies { Copies, CopyReader }
import ./joints { JointTable }
import ./mail { Mail }
import ./numbers { position_limit, position_width }
import ./page_format { number_in }
import ./pages { Cache, Pages, offset_of, page_size, seals }
import ./pieces { Depth }
import ./stored_text { Segment, StoredText, TextReader }
import ./unreadable { Unreadable }

pub type Phrase = List<u8> where it.size > 0

// The file's signature has no checksum, so it's this number that says how to read the tables of
// fresh seams. The second and third formats had none.
const format = 4

const whole_text_cached_pages = 16  // A read from the start wants each page just once.

pub data Contents {
  text: StoredText,
  fresh_tables: List<Size>,  // The address of each segment's table of seams.
  has_format3_tables: Bool = false,
  joint_tables: List<JointTable>,
  copies: Copies,
}

// The list of numbers that these contents end with.
spec fn listed(contents: [u8], i: Int) -> Int {
  count = number_in(contents, contents.size - 6, 6)
  number_in(contents, contents.size - 6 * (count + 1 - i), 6)
}

// These contents end by saying how long the text is, and where its segments are.
pub spec fn describe(contents: [u8], text_size: Int, segments: [Segment]) -> Bool {
  listed(contents, 1) == text_size
    and listed(contents, 7) == segments.size
    and every i, segment in segments {
      listed(contents, 8 + 3 * i) == segment.count and listed(contents, 9 + 3 * i) == segment.place
    }
}

// Returns the archive's last bytes. They start with the number of pages before them, so that no
// shorter file can pass for an archive.
pub fn Contents.encode(self, pages_before: Size) -> List<u8> {
  claim describe(result, @text.size, @text.segments)
    and result.size == 6 * (number_in(result, result.size - 6, 6) + 1)
  claim result.size >= 6 * (9 + 3 * @text.segments.size)

  var list: List<Size> = [pages_before, @text.size, @text.max_depth, @text.directory]
  list.extend([@copies.message_count, @copies.records, @copies.directory, @text.segments.size])
  for i, segment in @text.segments {
    invariant list.size == 8 + 3 * i and lists(list, @text, i)

    list.extend([segment.count, segment.place, @fresh_tables[i]])
  }

  for table in @joint_tables { list.extend([table.start, table.count, table.address]) }

  list.push(format)
  list.push(list.size)
  to_bytes(list)
}

spec fn lists(list: [Size], text: StoredText, count: Int) -> Bool {
  0 <= count <= text.segments.size
    and list.size >= 8 + 3 * count
    and list[1] == text.size
    and list[7] == text.segments.size
    and every i in 0..count {
      list[8 + 3 * i] == text.segments[i].count and list[9 + 3 * i] == text.segments[i].place
    }
}

fn to_bytes(list: [Size]) -> List<u8> {
  claim result.size == 6 * list.size
    and every i, number in list { number_in(result, 6 * i, 6) == number }

  var out = List<u8>()
  for number in list {
    if number >= position_limit { panic("no archive is that large") }
    numbers.append(edit out, number, position_width)
  }

  out
}

pub proof fn ending(before: [u8], last: [u8], text: StoredText) {
  require describe(last, text.size, text.segments),
    last.size == 6 * (number_in(last, last.size - 6, 6) + 1)
  require last.size >= 6 * (9 + 3 * text.segments.size)
  claim describe(before + last, text.size, text.segments)
}

// Returns the list of numbers at the end, and its address.
fn read_list(pages: Pages) -> (List<Size>, Size) {
  claim every file: List<u8> {
    every contents: List<u8> {
      if succeeds
          and pages.come_from(file)
          and seals(file, contents)
          and contents.size == pages.count * page_size {
        every i, number in result.0 { number == listed(contents, i) }
      }
    }
  }

  var cache = Cache.new(16), list = List<Size>()
  last = pages.count * page_size - position_width
  count = cache.number(pages, last, position_width)
  start = Size.of(last - count * position_width) else fail Unreadable.damaged
  for i in 0..count {
    invariant list.size == i
    invariant every file: List<u8> {
      if pages.come_from(file) {
        cache.agrees_with(file) and every contents: List<u8> {
          if seals(file, contents) and contents.size == pages.count * page_size {
            count == number_in(contents, last, 6)
              and every k, number in list { number == listed(contents, k) }
          }
        }
      }
    }

    list.push(cache.number(pages, start + i * position_width, position_width))
  }

  (list, start)
}

pub type Archive { pub readonly pages: Pages, pub readonly contents: Contents }

pub fn Archive.open(take pages: Pages) -> Archive {
  claim never uses files except [files.read]
  claim if succeeds {
    identical(result.pages, old pages) and stored_text.are_numbered(result.contents.text.segments)
  }

  claim every file: List<u8> {
    every contents: List<u8> {
      if succeeds
          and result.pages.come_from(file)
          and seals(file, contents)
          and contents.size == result.pages.count * page_size {
        describe(contents, result.contents.text.size, result.contents.text.segments)
      }
    }
  }

  (list, start) = read_list(pages)
  [pages_before, size, depth, directory, message_count, records, by_message, segment_count, ..] =
    list else fail Unreadable.damaged

  // After those 8 numbers come rows of 3. Only the current format has one more, which is `format`.
  has_format3_tables = (list.size - 8) % 3 == 0
  if not has_format3_tables and list.last() != format { fail Unreadable.damaged }
  rest = if has_format3_tables { list[8..] } else { list[8..list.size - 1] }
  if not (0 <= start / page_size - pages_before <= 1)
      or records > by_message
      or message_count > pages.count * page_size
      or rest.size % 3 != 0
      or 3 * segment_count > rest.size {
    fail Unreadable.damaged
  }

  var segments = List<Segment>(), fresh_tables = List<Size>(), first = 0
  for i in 0..segment_count {
    invariant segments.size == i and stored_text.are_numbered(segments)
    invariant first == if i == 0 { 0 } else { segments[i - 1].first + segments[i - 1].count }
    invariant every k, segment in segments {
      segment.count == list[8 + 3 * k] and segment.place == list[9 + 3 * k]
    }

    row = rest.chunk(i, 3)
    if max(first, row[1]) + row[0] > pages.count { fail Unreadable.damaged }
    segments.push(Segment { first, count: row[0], place: row[1] })
    fresh_tables.push(row[2])
    first += row[0]
  }

  max_depth = Depth.of(depth) else fail Unreadable.damaged
  contents = Contents {
    text: StoredText { size, max_depth, segments, directory },
    fresh_tables,
    has_format3_tables,
    joint_tables: rest[3 * segment_count..].chunks(3)
      .map(row => { JointTable { start: row[0], count: row[1], address: row[2] } }),
    copies: Copies { message_count, records, directory: by_message },
  }

  Archive { pages, contents }
}

// Returns the same archive through another handle, or none if that's open on a different file.
pub fn Archive.through(self, take file: io.File) -> Archive? {
  Archive { pages: try @pages.through(file), contents: @contents }
}

pub fn Archive.message_count(self) -> Size { @contents.copies.message_count }

// `max_cached` is in pages.
pub fn Archive.text_reader(self, max_cached: Size) -> TextReader {
  TextReader.new(@pages, @contents.text, max_cached)
}

pub fn Archive.copy_reader(self) -> CopyReader { CopyReader.new(@pages, @contents.copies) }

// Returns all the archive's messages, and then these.
pub fn Archive.mail_with(self, take more: Mail) -> Mail {
  claim never uses files except [files.read]
  claim if succeeds {
    result.ends_with(old more) and result.text.size == @contents.text.size + (old more).text.size
  }

  claim every file: List<u8> {
    every stored: Mail {
      if succeeds and @pages.come_from(file) and @contents.text.is_of(file, stored) {
        stored_text.has_text(result.text, 0, stored, 0, @contents.text.size)
      }
    }
  }

  var text = @text_reader(whole_text_cached_pages)
  more.after(@message_ends(), (edit earlier) => text.read(0, edit earlier))
}

// The text can't be cut again to find these, since it doesn't show where each file ended.
fn Archive.message_ends(self) -> List<Size> {
  claim if succeeds { (result.last() else 0) == @contents.text.size }

  var records = @copy_reader(), ends = List<Size>(), end = 0
  records.read_ahead(true)
  for message in 0..@message_count() {
    record = records.record(message)
    if record.start != end { fail Unreadable.damaged }
    end = Size.of(end + record.size) else fail Unreadable.damaged
    ends.push(end)
  }

  if end != @contents.text.size { fail Unreadable.damaged }
  ends
}
