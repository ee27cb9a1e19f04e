// The first parser, which does one thing at a time. It defines the references that the fast one has
// to find, and with them the trees that a search prints.
import ./mail { Mail }
import ./pieces { Depth, Reference }

const min_reference_size = 24
const window_size = 16
const sample_step = 8
const max_take_back = 256

type Parser {
  max_depth: Depth,
  references: List<Reference> = [],
  depths: List<Depth>,
  windows: Map<(u64, u64), Size> = Map(),  // Where each window was first sampled.
  next_sample: Size = 0,
}

fn window(text: [u8], at: Size) -> (u64, u64) { (text.load_le64(at), text.load_le64(at + 8)) }

// A reference and its source each lie within one message. So if a phrase runs from one message into
// the next, it has no copies, and a search can drop it.
pub fn find_references(mail: Mail, max_depth: Depth) -> List<Reference> {
  if max_depth == 0 { return [] }
  var parser = Parser { max_depth, depths: List.filled(mail.text.size, Depth(0)) }
  for i in 0..mail.message_count() {
    parser.parse_message(mail, mail.bounds[i], mail.bounds[i + 1])
  }

  parser.references
}

fn Parser.parse_message(edit self, mail: Mail, start: Size, end: Size) {
  text = mail.text[..end]
  var at = start
  @next_sample = start
  while at + window_size <= end {
    if @next_sample + window_size <= at { @sample_before(text, at) }
    if @best_match(mail, start, end, at) is some(reference) {
      @add(text, reference)
      at = reference.end()
    } else {
      at += 1
    }
  }

  @sample_before(text, end)
}

// If there's a match at `at`, this returns the longest from there or the next few positions, since
// a better source may have been sampled at another offset.
inline fn Parser.best_match(self, mail: Mail, start: Size, end: Size, at: Size) -> Reference? {
  source = try @windows.get(window(mail.text, at))
  var best = try @extend(mail, start, end, at, source)
  for next in at + 1..min(at + sample_step, end - window_size + 1) {
    other = @windows.get(window(mail.text, next)) else continue
    if next - other == best.start - best.source { continue }
    if @extend(mail, start, end, next, other) is some(rival) and rival.size > best.size {
      best = rival
    }
  }

  best
}

// Grows a hit into a reference within the message from `start` to `end`, if it gets long enough.
// It stops at any byte of the source that's already as deep as a chain may go.
fn Parser.extend(self, mail: Mail, start: Size, end: Size, at: Size, source: Size) -> Reference? {
  text = mail.text[..]
  next = mail.bounds.partition_point(bound => bound <= source)
  (source_start, source_end) = (mail.bounds[next - 1], mail.bounds[next])
  distance = at - source  // A reference that was longer than this would overlap its source.

  // Going back, it may take over the end of earlier references, as far as the start of the line.
  // One of those has often run a few bytes into this line by chance, and would split a phrase.
  covered = @covered()
  max_back = min(min(at - max(start, covered - max_take_back), source - source_start), distance - 1)
  var back = 0
  while back < max_back {
    byte = text[at - back - 1]
    if byte != text[source - back - 1] or @depths[source - back - 1] >= @max_depth { break }
    if byte == '\n' and at - back <= covered { break }
    back += 1
  }

  max_forward = min(min(end - at, source_end - source), distance - back)
  size = back + @usable_size(text, at, source, max_forward)
  if size < min_reference_size or size == back { return none }
  Reference { start: at - back, source: source - back, size }
}

// Returns how many bytes at `at` can be copied from `source`, up to `limit`.
fn Parser.usable_size(self, text: [u8], at: Size, source: Size, limit: Size) -> Size {
  (target, original, depths) =
    (text[at..at + limit], text[source..source + limit], @depths[source..source + limit])
  var size = 0
  while size < limit and target[size] == original[size] and depths[size] < @max_depth { size += 1 }
  size
}

// Returns where the last reference ends.
fn Parser.covered(self) -> Int {
  if @references.last() is some(last) { last.end() } else { 0 }
}

fn Parser.add(edit self, text: [u8], reference: Reference) {
  // Earlier references give way to this one, and become fresh text if too little of them is left.
  while @references.last() is some(last) and last.end() > reference.start {
    @references.pop()
    kept = reference.start - last.start
    if kept >= min_reference_size {
      @references.push(Reference { ..last, size: kept })
    } else {
      @depths[last.start..last.end()].fill(0)
    }
  }

  for i in 0..reference.size {
    @depths[reference.start + i] = @depths[reference.source + i] + 1
  }

  @references.push(reference)

  // The windows that lie wholly inside a reference have been seen before, and are skipped.
  @sample_before(text, reference.start + window_size - 1)
  @next_sample = max(@next_sample, reference.end() - window_size + 1)
}

// Samples the windows that end by `end`, apart from any that can't be a source.
fn Parser.sample_before(edit self, text: [u8], end: Size) {
  while @next_sample + window_size <= end {
    at = @next_sample
    if @depths[at..at + window_size].all(depth => depth < @max_depth) {
      _ = @windows.get_or_insert(window(text, at), at)
    }

    @next_sample = at + min(text[at..at + sample_step].find_or_end('\n') + 1, sample_step)
  }
}
