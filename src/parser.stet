// Finds the references: a greedy Lempel-Ziv parse, with a limit on depth and an eye for lines.
//
// Windows of earlier text are sampled at the start of each line and every 8 bytes along it. Each
// position that isn't covered yet is looked up among them, and a hit is extended both ways. The
// sample at a line's start is what makes "> > text" a copy of "> text", and not of "text".
import ./mail { Mail }
import ./pieces { Depth, Reference }
import ./windows { Windows, window_size }

// Shorter repeats are mostly chance, and would clutter the trees of real quotations.
pub const min_reference_size = 24

const sample_step = 8
const max_take_back = 256  // This keeps the parse linear in a very long line.
const prefetch_distance = 12

type Parser {
  max_depth: Depth,
  references: List<Reference> = [],
  depths: List<Depth>,
  windows: Windows = Windows.new(),
  next_sample: Size = 0,
}

// A reference and its source each lie within one message. So if a phrase runs from one message into
// the next, it has no copies, and a search can drop it.
pub fn find_references(mail: Mail, max_depth: Depth) -> List<Reference> {
  if max_depth == 0 { return [] }
  var parser = Parser { max_depth, depths: List.filled(mail.text.size, Depth(0)) }
  for i in 0..mail.message_count() {
    parser.parse_message(mail, mail.bounds[i], mail.bounds[i + 1])
  }

  parser.references
}

fn Parser.parse_message(edit self, mail: Mail, start: Size, end: Size) {
  text = mail.text[..end]
  var at = start
  @next_sample = start
  while at + window_size <= end {
    if @next_sample + window_size <= at { @sample_before(text, at) }
    @windows.prefetch(text, at + prefetch_distance)
    if @best_match(mail, start, end, at) is some(reference) {
      @add(text, reference)
      at = reference.end()
      for ahead in 0..prefetch_distance { @windows.prefetch(text, at + ahead) }
    } else {
      at += 1
    }
  }

  @sample_before(text, end)
}

// If there's a match at `at`, this returns the longest from there or the next few positions, since
// a better source may have been sampled at another offset.
inline fn Parser.best_match(self, mail: Mail, start: Size, end: Size, at: Size) -> Reference? {
  source = try @windows.find(mail.text, at)
  var best = try @extend(mail, start, end, at, source)
  for next in at + 1..min(at + sample_step, end - window_size + 1) {
    other = @windows.find(mail.text, next) else continue
    if next - other == best.start - best.source { continue }
    if @extend(mail, start, end, next, other) is some(rival) and rival.size > best.size {
      best = rival
    }
  }

  best
}

// Grows a hit into a reference within the message from `start` to `end`, if it gets long enough.
// It stops at any byte of the source that's already as deep as a chain may go.
fn Parser.extend(self, mail: Mail, start: Size, end: Size, at: Size, source: Size) -> Reference? {
  text = mail.text[..]
  (source_start, source_end) = mail.message_around(source)
  distance = at - source  // A reference that was longer than this would overlap its source.

  // Going back, it may take over the end of earlier references, as far as the start of the line.
  // One of those has often run a few bytes into this line by chance, and would split a phrase.
  covered = @covered()
  max_back = min(min(at - max(start, covered - max_take_back), source - source_start), distance - 1)
  var back = 0
  while back < max_back {
    byte = text[at - back - 1]
    if byte != text[source - back - 1] or @depths[source - back - 1] >= @max_depth { break }
    if byte == '\n' and at - back <= covered { break }
    back += 1
  }

  max_forward = min(min(end - at, source_end - source), distance - back)
  size = back + @usable_size(text, at, source, max_forward)
  if size < min_reference_size or size == back { return none }
  Reference { start: at - back, source: source - back, size }
}

// Returns how many bytes at `at` can be copied from `source`, up to `limit`.
fn Parser.usable_size(self, text: [u8], at: Size, source: Size, limit: Size) -> Size {
  (target, original, depths) =
    (text[at..at + limit], text[source..source + limit], @depths[source..source + limit])
  var size = 0
  while size < limit and target[size] == original[size] and depths[size] < @max_depth { size += 1 }
  size
}

// Returns where the last reference ends.
fn Parser.covered(self) -> Int {
  if @references.last() is some(last) { last.end() } else { 0 }
}

fn Parser.add(edit self, text: [u8], reference: Reference) {
  // Earlier references give way to this one, and become fresh text if too little of them is left.
  while @references.last() is some(last) and last.end() > reference.start {
    @references.pop()
    kept = reference.start - last.start
    if kept >= min_reference_size {
      @references.push(Reference { ..last, size: kept })
    } else {
      @depths[last.start..last.end()].fill(0)
    }
  }

  pieces.deepen(edit @depths, reference)
  @references.push(reference)

  // The windows that lie wholly inside a reference have been seen before, and are skipped.
  @sample_before(text, reference.start + window_size - 1)
  @next_sample = max(@next_sample, reference.end() - window_size + 1)
}

// Samples the windows that end by `end`, apart from any that can't be a source.
fn Parser.sample_before(edit self, text: [u8], end: Size) {
  while @next_sample + window_size <= end {
    at = @next_sample
    if @depths[at..at + window_size].all(depth => depth < @max_depth) { @windows.add(text, at) }
    @next_sample = at + min(text[at..at + sample_step].find_or_end('\n') + 1, sample_step)
  }
}
