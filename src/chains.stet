// The references that the parser has chosen so far, and the bytes that are already as deep as a
// chain may go.
//
// A depth for each byte would take as much memory as the mail. So each reference has only a ceiling
// on the depths of its bytes, and chains are followed just where that reaches the limit.
import ./pieces { Depth, Evidence, Reference, cell_size }

const block_size = 1 << 16

pub type Chains {
  max_depth: Depth,
  pub readonly references: List<Reference> = [],
  pub readonly settled_count: Size = 0,  // These first references may no longer change.
  ceilings: List<Depth> = [],
  // For each cell of the text, a number of references that all end by the cell's start. There are
  // entries up to the end of the last reference.
  cells: List<Size> = [],
  // For each block of the text, a bit for each byte that's at the limit, or nothing if none is.
  blocks: List<List<u8>>,
  has_bits: List<Bool>,  // The same in brief, so that it stays in a cache.
}
  claim @settled_count <= @references.size

pub fn Chains.new(text_size: Size, max_depth: Depth) -> Chains {
  claim result.settled() == []

  count = text_size / block_size + 1
  Chains { max_depth, blocks: List.filled(count, []), has_bits: List.filled(count, false) }
}

pub fn Chains.evidence(self) -> Evidence { Evidence { ceilings: @ceilings, cells: @cells } }

pub spec fn Chains.settled(self) -> [Reference] { @references[..@settled_count] }

// Settles the references that start before `end`, and makes `batch` those that weren't already.
pub fn Chains.settle(edit self, end: Size, edit batch: List<Reference>) {
  claim @settled() == (old self).settled() + batch

  open = @references[@settled_count..]
  batch.clear()
  batch.extend(open[..open.partition_point(reference => reference.start < end)])
  @settled_count += batch.size
}

// Returns where the last reference ends.
pub inline fn Chains.covered(self) -> Int {
  if @references.last() is some(last) { last.end() } else { 0 }
}

// Adds a reference after the others. No byte of its source may be at the limit.
pub inline fn Chains.push(edit self, reference: Reference) {
  claim @settled() == (old self).settled()

  var deepest = 0, index = @first_past(reference.source)
  while index < @references.size and @references[index].start < reference.source_end() {
    deepest = max(deepest, @ceilings[index])
    index += 1
  }

  limit = Int(@max_depth)
  ceiling = if deepest + 1 < limit {
    deepest + 1
  } else if @mark_limit(reference, limit - 1) {
    limit
  } else {
    limit - 1
  }

  while @cells.size * cell_size < reference.end() { @cells.push(@references.size) }
  @references.push(reference)
  @ceilings.push(Depth(ceiling))
}

// Cuts the last reference down to `size` bytes, or removes it if that's 0. The rest becomes fresh.
pub fn Chains.shorten_last(edit self, size: Size) {
  require @settled_count < @references.size
  claim @settled() == (old self).settled()

  last = @references.pop() else panic("there's a reference to shorten")
  if @ceilings[@references.size] == @max_depth {
    for at in last.start + size..last.end() {
      if @is_at_limit(at) {
        @blocks[at / block_size][at % block_size / 8] ^= u8(1) << (at % 8)
      }
    }
  }

  if size > 0 { @references.push(Reference { ..last, size }) }
  @ceilings.truncate(@references.size)
  @cells.truncate(@covered().ceil_div(cell_size))
}

// Returns the number of the first reference that ends after `at`.
inline fn Chains.first_past(self, at: Size) -> Size {
  var index = @cells.get(at / cell_size) else return @references.size
  while index < @references.size and @references[index].end() <= at { index += 1 }
  index
}

// Marks each byte of `copied` whose source is at least `depth` deep, and returns whether any was.
fn Chains.mark_limit(edit self, copied: Reference, depth: Int) -> Bool {
  if depth == 0 {
    for at in copied.start..copied.end() {
      @has_bits[at / block_size] = true
      edit bits = @blocks[at / block_size]
      bits.grow_to(block_size / 8, 0)
      bits[at % block_size / 8] |= u8(1) << (at % 8)
    }

    return true
  }

  var any_marked = false
  for index in @first_past(copied.source)..@references.size {
    inner = @references[index]
    if inner.start >= copied.source_end() { break }
    if @ceilings[index] < depth { continue }
    (from, to) = (max(inner.start, copied.source), min(inner.end(), copied.source_end()))
    part = Reference {
      start: copied.start + (from - copied.source),
      source: inner.source + (from - inner.start),
      size: to - from,
    }

    if @mark_limit(part, depth - 1) { any_marked = true }
  }

  any_marked
}

pub inline fn Chains.is_at_limit(self, at: Size) -> Bool {
  bits = @blocks[at / block_size]
  not bits.is_empty() and ((bits[at % block_size / 8] >> (at % 8)) & 1) == 1
}

// The most bytes that `shallow_after` looks at in one call.
pub const max_look = 256

// Whether any byte of a short stretch might be at the limit.
pub inline fn Chains.may_reach_limit(self, start: Size, end: Size) -> Bool {
  @has_bits[start / block_size] | @has_bits[end / block_size]
}

// Returns how many bytes from `start` on can still be copied, up to `size`.
pub inline fn Chains.shallow_after(self, start: Size, size: Size) -> Size {
  require size <= max_look

  if @may_reach_limit(start, start + size) { @count_shallow(start, size) } else { size }
}

fn Chains.count_shallow(self, start: Size, limit: Size) -> Size {
  var size = 0
  while size < limit and not @is_at_limit(start + size) { size += 1 }
  size
}

// These two start to load what `push` will read for a source at `at`. The second needs the first.
pub inline fn Chains.prefetch_cell(self, at: Size) { @cells.prefetch(at / cell_size) }

pub inline fn Chains.prefetch_references(self, at: Size) {
  index = @cells.get(at / cell_size) else return
  @references.prefetch(index)
  @references.prefetch(index + 2)
  @ceilings.prefetch(index)
}
