// Finds the references: a greedy Lempel-Ziv parse, with a limit on depth and an eye for lines.
//
// Windows of earlier text are sampled at the start of each line and every 8 bytes along it. Each
// position that isn't covered yet is looked up among them, and a hit is extended both ways. The
// sample at a line's start is what makes "> > text" a copy of "> text", and not of "text".
//
// A reference and its source each lie within one message. So if a phrase runs from one message into
// the next, it has no copies, and a search can drop it.
//
// Each choice depends on the ones before it, so one core makes them all, a round of text at a time.
// Meanwhile the others look up the next round's windows in the table of old samples. The parser
// itself only searches the recent samples, which weren't in that table yet. The references are
// exactly those of src/parser_model.tests, whatever the size of a round or the number of cores.
import masks
import parallel
import ./chains { Chains, max_look }
import ./hits { Hit, same_after }
import ./mail { Mail }
import ./pieces { Depth, Reference }
import ./recent { Recent }
import ./scout { Findings }
import ./windows { HashKey, NewSamples, Sample, Windows, window_size }

// Shorter repeats are mostly chance, and would clutter the trees of real quotations.
pub const min_reference_size = 24

const sample_step = 8
const max_take_back = 256  // This keeps the parse linear in a very long line.

const usual_part_size = 1 << 15
const parts_per_round = 8

// Where the parser looks up less than one position in this many, scouting isn't worth its time.
const min_lookup_rate = 24

pub type Parser {
  part_size: Size,
  windows: Windows,
  cursor: Cursor,
  round: List<Findings>,
  round_start: Size = 0,
}

// The part of the parser that changes while the scouts are out.
type Cursor {
  chains: Chains,
  recent: Recent = Recent.new(),
  new_samples: NewSamples = NewSamples.new(),
  messages_begun: Size = 0,
  start: Size = 0,  // These two are the bounds of the message that's being parsed.
  end: Size = 0,
  at: Size = 0,
  next_sample: Size = 0,
  next_hit: Size = 0,
  source_message: (Size, Size) = (0, 0),  // The bounds of the message that was last a source.
  lookups: Size = 0,
}

pub fn Parser.new(mail: Mail, max_depth: Depth, part_size: Size = usual_part_size) -> Parser {
  claim result.settled() == []

  var parser = Parser {
    part_size,
    cursor: Cursor { chains: Chains.new(mail.text.size, max_depth) },
    windows: Windows.new(mail.text.size),
    round: List.filled_by(parts_per_round, k => part_at(mail, k * part_size, part_size)),
  }

  if max_depth == 0 { parser.round_start = mail.text.size }
  parser
}

pub spec fn Parser.settled(self) -> [Reference] { @cursor.chains.settled() }

// Makes `batch` the references that start before `end` and haven't been given out. They never
// change.
pub fn Parser.settle(edit self, end: Size, edit batch: List<Reference>) {
  claim @settled() == (old self).settled() + batch

  @cursor.chains.settle(end, edit batch)
}

pub fn Parser.into_chains(take self) -> Chains {
  claim result.settled() == (old self).settled()

  take @cursor.chains
}

// Goes on until the references of each message that ends by `end` are final.
pub fn Parser.parse_past(edit self, mail: Mail, end: Size) {
  claim @settled() == (old self).settled()

  while @round_start < end {
    (size, next_start) = (@part_size, @round_start + parts_per_round * @part_size)
    is_last = next_start >= mail.text.size
    is_busy = @cursor.lookups * min_lookup_rate >= parts_per_round * size
    Parser { cursor, round, windows, .. } = edit self
    if is_last {
      cursor.parse_round(mail, windows, round)
    } else {
      (_, next_round) = parallel.both_complete(
        () => cursor.parse_round(mail, windows, round),
        () => parallel.filled_by(parts_per_round, k => {
          var part = part_at(mail, next_start + k * size, size)
          if is_busy { part.scout(mail, windows) }
          part
        }),
      )

      Cursor { recent, new_samples, next_sample, .. } = edit cursor
      key = windows.key
      _ = parallel.both_complete(
        () => recent.start_round(mail.text, key, next_sample),
        () => windows.add(mail.text, new_samples, next_start),
      )

      new_samples.clear()
      round = next_round
    }

    @round_start = next_start
  }
}

fn part_at(mail: Mail, start: Size, size: Size) -> Findings {
  Findings.new(min(start, mail.text.size), min(start + size, mail.text.size))
}

fn Cursor.parse_round(edit self, mail: Mail, windows: Windows, round: [Findings]) {
  claim @chains.settled() == (old @chains).settled()

  @lookups = 0
  for part in round { @parse_part(mail, windows, part) }
}

simd fn Cursor.parse_part(edit self, mail: Mail, windows: Windows, part: Findings) {
  claim @chains.settled() == (old @chains).settled()

  text = mail.text[..]
  for hit in part.hits { @chains.prefetch_cell(hit.source) }
  for hit in part.hits { @chains.prefetch_references(hit.source) }
  part.prefetch()
  @next_hit = 0
  while @at < part.end {
    if @at + window_size > @end {
      @sample_before(text, windows.key, part, @end)
      @at = @end
      if @at < part.end { @begin_message(mail) }
      continue
    }

    // A window that's sampled during the next 8 positions is too close to be a source for them.
    @sample_before(text, windows.key, part, @at)
    text.prefetch(@at + 1024)
    text.prefetch(@at + 1024 + 64)
    (first, count) = (@at, min(sample_step, @end - window_size + 1 - @at))
    var positions = @worth_a_look(text, windows.key, part, first, count)
    @at += count
    @lookups += count
    while positions != 0 {
      if @best_match(mail, windows, part, first + positions.trailing_zeros()) is some(reference) {
        @add(text, windows.key, part, reference)
        @at = reference.end()
        break
      }

      positions &= positions - 1
    }
  }
}

fn Cursor.begin_message(edit self, mail: Mail) {
  (@start, @end) = (mail.bounds[@messages_begun], mail.bounds[@messages_begun + 1])
  @next_sample = @start
  @messages_begun += 1
}

// Returns a bit for each of `count` positions from `first` where there might be a match.
inline fn Cursor.worth_a_look(
  self,
  text: [u8],
  key: HashKey,
  part: Findings,
  first: Size,
  count: Size,
) -> u64 {
  require count <= sample_step

  var positions = part.open_from(first)
  if count == sample_step {
    ahead = text[first..first + sample_step + window_size - 1]
    for k in 0..sample_step {
      positions |= u64(Int(@recent.may_have(key.hash(ahead, k)))) << k
    }

    return positions
  }

  for k in 0..count {
    positions |= u64(Int(@recent.may_have(key.hash(text, first + k)))) << k
  }

  positions & ((u64(1) << count) - 1)
}

// If there's a match at `at`, this returns the longest from there or the next few positions, since
// a better source may have been sampled at another offset.
inline fn Cursor.best_match(
  edit self,
  mail: Mail,
  windows: Windows,
  part: Findings,
  at: Size,
) -> Reference? {
  text = mail.text[..]
  var best = try @extend(mail, try @find(mail, windows, part, at))
  @sample_before(text, windows.key, part, at)
  var rivals =
    @worth_a_look(text, windows.key, part, at, min(sample_step, @end - window_size + 1 - at)) & ~1
  while rivals != 0 {
    next = at + rivals.trailing_zeros()
    rivals &= rivals - 1
    hit = @find(mail, windows, part, next) else continue
    if next - hit.source == best.start - best.source { continue }
    if @extend(mail, hit) is some(rival) and rival.size > best.size { best = rival }
  }

  best
}

// Returns the first sample of the window at `at`, unless it's known to be no use.
inline fn Cursor.find(edit self, mail: Mail, windows: Windows, part: Findings, at: Size) -> Hit? {
  (is_open, is_in_table) = ((part.open_from(at) & 1) == 1, part.is_in_table(at))
  if is_in_table {
    if not is_open { return none }
    while part.hits[@next_hit].at < at { @next_hit += 1 }
    while part.hits[@next_hit].at > at { @next_hit -= 1 }
    return part.hits[@next_hit]
  }

  text = mail.text[..]
  code = windows.key.hash(text, at)
  old_source = if is_open { find_unscouted(text, windows, code, at) } else { none }
  source = try (old_source else @recent.find(text, code, at))
  if not (@source_message.0 <= source < @source_message.1) {
    @source_message = mail.message_around(source)
  }

  Hit.measure(text, at, source, @source_message.0, @source_message.1)
}

simd fn find_unscouted(text: [u8], windows: Windows, code: u64, at: Size) -> Size? {
  ahead = at + scout.look_ahead
  if ahead + window_size <= text.size { windows.prefetch(windows.key.hash(text, ahead)) }
  windows.find(text, code, at)
}

// Grows a hit into a reference within this message, if it gets long enough.
//
// Going back, it may take over the end of earlier references, but only as far as the start of the
// line. One of those has often run a few bytes into this line by chance, and would split a phrase.
inline fn Cursor.extend(self, mail: Mail, hit: Hit) -> Reference? {
  Hit { at, source, .. } = hit
  if hit.is_open_ended()
      | (source < 32)
      | @chains.may_reach_limit(source - hit.back, source + hit.forward) {
    return @extend_slowly(mail, at, source)
  }

  before = mail.text[at - 32..at]
  in_references = u32.wrap((u64(1) << (@chains.covered() - (at - 32)).clamp(0, 32)) - 1)
  line = (masks.bitmask_x32(k => before[k] == '\n') & in_references).leading_zeros()
  distance = at - source  // A reference that was longer than this would overlap its source.
  back = min(min(hit.back, line), min(at - @start, distance - 1))
  forward = min(hit.forward, min(@end - at, distance - back))
  if back + forward < min_reference_size { return none }
  Reference { start: at - back, source: source - back, size: back + forward }
}

// The same for a hit of any length. It stops at any byte of the source that's already as deep as a
// chain may go.
simd fn Cursor.extend_slowly(self, mail: Mail, at: Size, source: Size) -> Reference? {
  // After this, a long match always gives a reference, which pays for measuring it.
  if @chains.is_at_limit(source) { return none }

  (text, distance, covered) = (mail.text[..], at - source, @chains.covered())
  (source_start, source_end) = mail.message_around(source)
  max_back =
    min(min(at - max(@start, covered - max_take_back), source - source_start), distance - 1)
  var back = 0
  while back < max_back {
    byte = text[at - back - 1]
    if byte != text[source - back - 1] or @chains.is_at_limit(source - back - 1) { break }
    if byte == '\n' and at - back <= covered { break }
    back += 1
  }

  max_forward = min(min(@end - at, source_end - source), distance - back)
  var forward = 0
  loop {
    same = same_after(text, at + forward, source + forward, min(max_forward - forward, max_look))
    usable = @chains.shallow_after(source + forward, same)
    forward += usable
    if usable < max_look { break }
  }

  if back + forward < min_reference_size { return none }
  Reference { start: at - back, source: source - back, size: back + forward }
}

inline fn Cursor.add(edit self, text: [u8], key: HashKey, part: Findings, reference: Reference) {
  claim @chains.settled() == (old @chains).settled()

  // Earlier references give way to this one, and become fresh text if too little of them is left.
  while @chains.references.last() is some(last) and last.end() > reference.start {
    kept = reference.start - last.start
    @chains.shorten_last(if kept >= min_reference_size { kept } else { 0 })
  }

  @chains.push(reference)

  // The windows that lie wholly inside a reference have been seen before, and are skipped.
  @sample_before(text, key, part, reference.start + window_size - 1)
  @next_sample = max(@next_sample, reference.end() - window_size + 1)
}

// Samples the windows that end by `end`, apart from any that can't be a source.
inline fn Cursor.sample_before(edit self, text: [u8], key: HashKey, part: Findings, end: Size) {
  while @next_sample + window_size <= end {
    at = @next_sample
    window = text[at..at + window_size]
    if not part.is_in_table(at) and @chains.shallow_after(at, window_size) == window_size {
      code = key.hash(window, 0)
      if @recent.add(text, key, code, at) { @new_samples.push(Sample { code, at }) }
    }

    newlines = masks.bitmask_x16(k => window[k] == '\n')
    @next_sample = at + (newlines | (1 << (sample_step - 1))).trailing_zeros() + 1
  }
}
