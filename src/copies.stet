// The table of references, sorted by source, which says where a stretch of text was copied to.
//
// It has a record for each message, so that one read gets all that a line of a tree needs:
//
//   2 bytes   four widths, in 4 bits each: of an offset in this message, of a step to a later
//             message, of an offset in that one, and of the count of copies
//   2 bytes   each for the size of the label and the size of the subject
//   numbers   where the message starts in the text, its size, and the count of copies
//   text      the label and the subject, as a search shows them
//   copies    each is a source's start and end, the step to the copy's message, and its start there
//   levels    each node sums up 16 of the level below, by their lowest start and highest end
//
// After the records comes a directory of where each starts.
import io
import parallel
import ./buffer { Buffer }
import ./labels
import ./mail { Mail }
import ./numbers { Width, load, position_width, spare_size, store, width_for }
import ./page_format { number_in }
import ./pages { Cache, Pages }
import ./pieces { Reference }
import ./unreadable { Unreadable }

const fanout = 16
const fixed_size = 6
const max_header_size = fixed_size + position_width + 2 * 7

const messages_per_batch = 1024
const references_per_batch = 1 << 18
const prefetch_distance = 16
const cache_slots = 256

// The records of some messages in a row, and where each starts among them.
pub data Batch { records: List<u8>, starts: List<Size> }

// Returns the records of all the messages.
pub fn build(mail: Mail, references: [Reference]) -> List<Batch> {
  batch_count = mail.message_count().ceil_div(messages_per_batch)
  dealt = parallel.filled_by(references.size.ceil_div(references_per_batch), part => {
    var by_batch = List.filled(batch_count, List<u32>())
    for i, reference in references.chunk_up_to(part, references_per_batch) {
      by_batch[mail.message_at(reference.source) / messages_per_batch].push(u32(i))
    }

    by_batch
  })

  parallel.filled_by(batch_count, batch => {
    var copies = List<Copy>()
    copies.reserve(dealt.sum(by_batch => Int(by_batch[batch].size)))
    for part, by_batch in dealt {
      gather(edit copies, mail, references.chunk_up_to(part, references_per_batch), by_batch[batch])
    }

    first = batch * messages_per_batch
    write_batch(mail, first, min(first + messages_per_batch, mail.message_count()), edit copies)
  })
}

// A reference, with its start as a message and an offset there.
type Copy { source: Size, size: Size, message: Size, offset: Size }

fn gather(edit copies: List<Copy>, mail: Mail, references: [Reference], indexes: [u32]) {
  for i, index in indexes {
    if indexes.get(i + prefetch_distance) is some(ahead) { references.prefetch(ahead) }
    Reference { start, source, size } = references[index]
    message = mail.message_at(start)
    copies.push(Copy { source, size, message, offset: start - mail.bounds[message] })
  }
}

fn write_batch(mail: Mail, first: Size, end: Size, edit copies: [Copy]) -> Batch {
  base = mail.bounds[first]
  copies.sort_by_int(copied => copied.source - base)
  var batch = Batch { records: [], starts: [] }, done = 0, label = Buffer.new()
  for message in first..end {
    if message + 2 < end {
      for line in 0..5 { mail.text.prefetch(mail.bounds[message + 2] + 64 * line) }
    }

    (start, message_end, from) = (mail.bounds[message], mail.bounds[message + 1], done)
    while done < copies.size and copies[done].source < message_end { done += 1 }
    label.truncate(0)
    label_size = labels.write(edit label, mail.text[start..message_end])
    batch.starts.push(batch.records.size)
    write_record(
      edit batch.records,
      mail,
      message,
      label.contents(),
      label_size,
      copies[from..done],
    )
  }

  batch
}

fn write_record(
  edit out: List<u8>,
  mail: Mail,
  message: Size,
  label: [u8],  // With the subject after its first `label_size` bytes.
  label_size: Size,
  copies: [Copy],
) {
  (start, size) = (mail.bounds[message], mail.bounds[message + 1] - mail.bounds[message])
  var furthest = message, highest = 0
  for copied in copies {
    (furthest, highest) = (max(furthest, copied.message), max(highest, copied.offset))
  }

  (own, step, other) = (width_for(size), width_for(furthest - message), width_for(highest))
  count_width = width_for(copies.size)

  var at: Size = out.size
  out.grow_by(max_header_size + label.size + copies.size * (3 * own + step + other) + spare_size, 0)
  store(edit out, edit at, own | (step << 4) | (other << 8) | (count_width << 12), 2)
  store(edit out, edit at, label_size, 2)
  store(edit out, edit at, label.size - label_size, 2)
  store(edit out, edit at, start, position_width)
  store(edit out, edit at, size, own)
  store(edit out, edit at, copies.size, count_width)
  out[at..at + label.size].copy_from(label)
  at += label.size

  var below = at, node_size = 2 * own + step + other, count = copies.size
  for copied in copies {
    // A search only looks for copies in the message that has the occurrence.
    if not (start <= copied.source <= start + size - copied.size) {
      panic("a reference's source isn't within one message")
    }

    store(edit out, edit at, copied.source - start, own)
    store(edit out, edit at, copied.source - start + copied.size, own)
    store(edit out, edit at, copied.message - message, step)
    store(edit out, edit at, copied.offset, other)
  }

  while count > fanout {
    level = at
    for first in 0..count by fanout {
      var highest_end = 0
      for node in first..min(first + fanout, count) {
        highest_end = max(highest_end, load(out, below + node * node_size + own, own))
      }

      store(edit out, edit at, load(out, below + first * node_size, own), own)
      store(edit out, edit at, highest_end, own)
    }

    (below, node_size, count) = (level, 2 * own, count.ceil_div(fanout))
  }

  out.truncate(at)
}

pub fn directory_of(batches: [Batch]) -> List<u8> {
  width = width_for(batches.sum(batch => Int(batch.records.size)))
  var out = List<u8>(), base = 0
  for batch in batches {
    for start in batch.starts { numbers.append(edit out, base + start, width) }
    base += batch.records.size
  }

  out
}

// Where the records and their directory are.
pub data Copies { message_count: Size, records: Size, directory: Size } where records <= directory

// A place in the mail. Messages count from 0.
pub data Place { message: Size, offset: Size }

pub type Record {
  pub readonly message: Size,
  pub readonly start: Size,
  pub readonly size: Size,
  label: Size,  // These three are addresses.
  subject: Size,
  copies: Size,
  count: Size,
  own_width: Width,
  step_width: Width,
  other_width: Width,
}

// Reads the records. Each core needs its own, since it keeps the pages that it has checked.
pub type CopyReader {
  pages: read Pages,
  copies: Copies,
  width: Width,
  directory: Cache = Cache.new(16),
  cache: Cache = Cache.new(cache_slots),
}

pub fn CopyReader.new(pages: Pages, copies: Copies) -> CopyReader {
  var reader = CopyReader { pages, copies, width: width_for(copies.directory - copies.records) }
  reader.read_ahead(false)
  reader
}

// Says whether most of the records near those that are wanted will be wanted too.
pub fn CopyReader.read_ahead(edit self, is_on: Bool) { @cache.reads_ahead = is_on }

pub inline fn CopyReader.record(edit self, message: Size) -> Record {
  if message >= @copies.message_count { fail Unreadable.damaged }
  at = @copies.records + @directory.number(@pages, @copies.directory + message * @width, @width)
  if at >= @copies.directory { fail Unreadable.damaged }
  header = @cache.view(@pages, at, max_header_size)
  widths = Int(header.load_le16(0))
  (own_width, count_width) = (widths & 7, (widths >> 12) & 7)
  size_at = fixed_size + position_width
  label = at + size_at + own_width + count_width
  subject = label + header.load_le16(2)
  if header.load_le16(2) > labels.max_size or header.load_le16(4) > labels.max_size {
    fail Unreadable.damaged
  }

  Record {
    message,
    start: load(header, fixed_size, position_width),
    size: load(header, size_at, own_width),
    label,
    subject,
    copies: subject + header.load_le16(4),
    count: load(header, size_at + own_width, min(count_width, position_width)),
    own_width,
    step_width: (widths >> 4) & 7,
    other_width: (widths >> 8) & 7,
  }
}

// Appends a message's date and author, and perhaps its subject, each after a separator.
pub inline fn CopyReader.add_label(
  edit self,
  record: Record,
  with_subject: Bool,
  edit out: Buffer,
) {
  size = (if with_subject { record.copies } else { record.subject }) - record.label
  out.add_start_of(@cache.view(@pages, record.label, size), size)
}

// Makes `found` the places, in order, where a message's text from `start` to `end` starts in each
// reference whose source has all of it. Copies of those copies aren't included.
pub inline fn CopyReader.find(
  edit self,
  record: Record,
  start: Size,
  end: Size,
  edit found: List<Place>,
) {
  found.clear()
  if record.count <= fanout {
    @search_copies(record, start, end, 0, edit found)
  } else {
    @search_level(record, start, end, (numbers.bits_for(record.count - 1) - 1) / 4, 0, edit found)
  }

  if not found.is_sorted_by(place => (place.message, place.offset)) {
    found.sort_by(place => (place.message, place.offset))
  }
}

fn Record.copy_size(self) -> Int { 2 * @own_width + @step_width + @other_width }

// Searches below the group of nodes that begins with `first`, at a height of 1 or more.
fn CopyReader.search_level(
  edit self,
  record: Record,
  start: Size,
  end: Size,
  height: Size,
  first: Size,
  edit found: List<Place>,
) fails Unreadable | io.Error {
  own = record.own_width
  var level = record.copies + record.count * record.copy_size()
  var count = record.count.ceil_div(fanout)
  for _ in 1..height {
    (level, count) = (level + count * 2 * own, count.ceil_div(fanout))
  }

  size = min(fanout, count - first)
  nodes = @cache.view(
    @pages,
    Size.of(level + first * 2 * own) else fail Unreadable.damaged,
    size * 2 * own,
  )
  var covering = covering_nodes(nodes, size, 2 * own, own, start, end)
  while covering != 0 {
    below = (first + covering.trailing_zeros()) * fanout
    if height == 1 {
      @search_copies(record, start, end, below, edit found)
    } else {
      @search_level(record, start, end, height - 1, below, edit found)
    }

    covering &= covering - 1
  }
}

inline fn CopyReader.search_copies(
  edit self,
  record: Record,
  start: Size,
  end: Size,
  first: Size,
  edit found: List<Place>,
) {
  (own, copy_size, size) = (record.own_width, record.copy_size(), min(fanout, record.count - first))
  rows = @cache.view(@pages, record.copies + first * copy_size, size * copy_size)
  var covering = covering_nodes(rows, size, copy_size, own, start, end)
  while covering != 0 {
    at = covering.trailing_zeros() * copy_size
    message = record.message + load(rows, at + 2 * own, record.step_width)
    offset =
      load(rows, at + 2 * own + record.step_width, record.other_width) + start - load(rows, at, own)
    if message >= @copies.message_count { fail Unreadable.damaged }
    found.push(Place { message, offset: Size.of(offset) else fail Unreadable.damaged })

    covering &= covering - 1
  }
}

// Returns a bit for each node that starts by `start` and reaches `end`.
inline fn covering_nodes(
  nodes: [u8],
  count: Size,
  node_size: Size,
  own: Width,
  start: Size,
  end: Size,
) -> u32 {
  claim if count <= 32 {
    every k in 0..32 {
      ((result >> k) & 1 == 1) == (k < count and reaches(nodes, k * node_size, own, start, end))
    }
  }

  var covering = u32(0)
  for k in reverse 0..count {
    invariant if count <= 32 {
      every bit in 0..32 {
        ((covering >> bit) & 1 == 1)
          == (k + bit < count and reaches(nodes, (k + bit) * node_size, own, start, end))
      }
    }

    covers =
      (load(nodes, k * node_size, own) <= start) & (load(nodes, k * node_size + own, own) >= end)
    covering = (covering <<% 1) | u32(Int(covers))
  }

  covering
}

spec fn reaches(nodes: [u8], at: Int, own: Int, start: Int, end: Int) -> Bool {
  number_in(nodes, at, own) <= start and end <= number_in(nodes, at + own, own)
}
