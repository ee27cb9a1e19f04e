// Looks up windows ahead of the parser, on other cores, since most of that work is waiting for
// memory.
//
// It has to guess which positions the parser will ask about. A wrong guess only costs time.
import ./hits { Hit }
import ./mail { Mail }
import ./windows { Sample, Windows, window_size }

// The parser looks this far past the position that it has reached.
pub const look_ahead = 16

// A line that's marked as a quotation is nearly always matched this close to its last mark.
const quote_reach = 8

const prefetch_distance = 64
const quote_marks = ascii_set("> ")

// What the table had for a part of the text. Two bits tell which of these each position is:
//
//   open  in_table
//   no    no        the table doesn't have its window
//   no    yes       the table has it, in a repeat that's too short to use
//   yes   yes       the table has it, and it's among the hits
//   yes   no        it wasn't looked up
pub type Findings {
  pub readonly start: Size = 0,
  pub readonly end: Size = 0,
  pub readonly hits: List<Hit> = [],
  open: List<u8> = [],
  in_table: List<u8> = [],
}

// Nothing is known of the part until `scout` is called.
pub fn Findings.new(start: Size, end: Size) -> Findings {
  size = (end - start + look_ahead) / 8 + 16
  Findings { start, end, open: List.filled(size, 255), in_table: List.filled(size, 0) }
}

// Returns a bit for each of the 8 positions from `at` that's open.
pub inline fn Findings.open_from(self, at: Size) -> u64 {
  offset = at - @start
  u64((@open.load_le16(offset >> 3) >> (offset & 7)) & 255)
}

pub inline fn Findings.is_in_table(self, at: Size) -> Bool {
  offset = at - @start
  @in_table.get(offset >> 3) is some(bits) and ((bits >> (offset & 7)) & 1) == 1
}

// Starts to bring the bits from the scout's core.
pub fn Findings.prefetch(self) {
  for at in 0..@open.size by 64 {
    @open.prefetch(at)
    @in_table.prefetch(at)
  }
}

pub simd fn Findings.scout(edit self, mail: Mail, windows: Windows) {
  text = mail.text[..]
  probes = likely_probes(text, @start, @guess(text), windows)
  var live = List<(Size, Size)>()
  for i, probe in probes {
    if probes.get(i + prefetch_distance / 2) is some(ahead) {
      windows.prefetch_more(text, ahead.code)
    }

    source = windows.find(text, probe.code, probe.at) else continue
    offset = probe.at - @start
    @in_table[offset >> 3] |= u8(1) << (offset & 7)
    if may_be_long_enough(text, probe.at, source) {
      @open[offset >> 3] |= u8(1) << (offset & 7)
      live.push((probe.at, source))
      mail.prefetch_cell(source)
      text.prefetch(source - hits.max_back)
      text.prefetch(source + 64)
      text.prefetch(source + 127)
    }
  }

  for (_, source) in live { mail.prefetch_bounds(source) }
  for (at, source) in live {
    (start, end) = mail.message_around(source)
    @hits.push(Hit.measure(text, at, source, start, end))
  }
}

// Returns the offsets in this part that are worth looking up, which are then no longer open.
inline fn Findings.guess(edit self, text: [u8]) -> List<u16> {
  part = text[@start..max(min(@end + look_ahead, text.size - window_size + 1), @start)]
  var offsets = List.filled(part.size + 16, u16(0)), count = 0, line = 0
  while line < part.size {
    next = min(line + part[line..].find_or_end('\n') + 1, part.size)
    var from = line, to = next
    if part[line] == '>' {
      words = part[..next].skip(line, quote_marks)
      (from, to) = (max(words - quote_reach, line), min(words + quote_reach, next))
    }

    for first in from..to by 16 {
      edit row = offsets[count + first - from..count + first - from + 16]
      for k in 0..16 { row[k] = u16.wrap(first) +% u16(k) }
    }

    count += to - from
    for first in from..to by 56 {
      bits = ((u64(1) << min(to - first, 56)) - 1) << (first & 7)
      @open.store_le64(first >> 3, @open.load_le64(first >> 3) & ~bits)
    }

    line = next
  }

  offsets.truncate(count)
  offsets
}

// Returns the windows at these offsets from `start` that the table might have.
inline fn likely_probes(text: [u8], start: Size, offsets: [u16], windows: Windows) -> List<Sample> {
  var codes = [u64(0); prefetch_distance], probes = List<Sample>()
  for i in 0..offsets.size + prefetch_distance {
    edit code = codes[i % prefetch_distance]
    if i >= prefetch_distance and windows.may_have(code) {
      probes.push(Sample { code, at: start + offsets[i - prefetch_distance] })
    }

    if i < offsets.size {
      code = windows.key.hash(text, start + offsets[i])
      windows.prefetch(code)
    }
  }

  probes
}

// A reference is at least 8 bytes longer than a window.
inline fn may_be_long_enough(text: [u8], at: Size, source: Size) -> Bool {
  if source < 8 or at + window_size + 8 > text.size { return true }
  before = text.load_le64(at - 8) ^ text.load_le64(source - 8)
  after = text.load_le64(at + window_size) ^ text.load_le64(source + window_size)
  before.leading_zeros() / 8 + after.trailing_zeros() / 8 >= 8
}
