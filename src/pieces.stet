// Text as fresh pieces and references. A list of references describes a whole text: whatever none
// of them covers is fresh.

import parallel

// How many references are followed to get from a byte to the fresh text that holds it.
pub type Depth = u8

// References are found by position through a directory, with an entry for each cell of the text.
pub const cell_size = 512

// The `size` bytes at `start` repeat those at `source`.
pub data Reference { start: Size, source: Size, size: Size }

pub fn Reference.end(self) -> Int { @start + @size }

pub fn Reference.source_end(self) -> Int { @source + @size }

// Why the chains are short enough, according to the builder. None of it is taken on trust.
pub data Evidence {
  ceilings: [Depth],  // For each reference, a depth that none of its bytes exceeds.
  cells: [Size],      // For each cell, a number of references that all end by its start.
}

const batch_size = 1 << 14
const prefetch_distance = 8

// Whether a text can be stored with these references. The builder's search for them is a
// heuristic, so this has the last word before an archive is finished.
pub fn are_sound(
  text: [u8],
  references: [Reference],
  evidence: Evidence,
  max_depth: Depth,
) -> Bool {
  // Following the references from any byte leads to an equal byte, within the chosen depth.
  tested claim if result {
    every at in 0..text.size {
      0 <= origin(references, at) <= at
        and text[origin(references, at)] == text[at]
        and hops(references, at) <= max_depth
    }
  }

  // The references are in order, don't overlap, and each repeats text that ends before it starts.
  tested claim if result {
    every i, reference in references {
      reference.size > 0
        and reference.source + reference.size <= reference.start
        and reference.start + reference.size <= text.size
        and (i == 0 or references[i - 1].start + references[i - 1].size <= reference.start)
    }
  }

  if evidence.ceilings.size != references.size or not are_in_order(references, text.size) {
    return false
  }

  verdicts = parallel.filled_by(references.size.ceil_div(batch_size), batch => {
    first = batch * batch_size
    are_true(text, references, evidence, max_depth, first, min(first + batch_size, references.size))
  })

  verdicts.all(verdict => verdict)
}

fn are_in_order(references: [Reference], text_size: Size) -> Bool {
  var done = 0
  for reference in references {
    if reference.size == 0 or reference.start < done or reference.source_end() > reference.start {
      return false
    }

    done = reference.end()
  }

  done <= text_size
}

// Whether the references from `first` to `end` repeat their sources, and keep to their ceilings if
// the earlier ones do.
fn are_true(
  text: [u8],
  references: [Reference],
  evidence: Evidence,
  max_depth: Depth,
  first: Size,
  end: Size,
) -> Bool {
  for i in first..end {
    prefetch_after(text, references, evidence, i)
    Reference { start, source, size } = references[i]
    ceiling = evidence.ceilings[i]
    if text[start..start + size] != text[source..source + size] { return false }
    if ceiling == 0 or ceiling > max_depth { return false }
    if not is_within(references, evidence, source, source + size, ceiling - 1) { return false }
  }

  true
}

inline fn prefetch_after(text: [u8], references: [Reference], evidence: Evidence, i: Size) {
  later = references.get(i + 2 * prefetch_distance) else return
  text.prefetch(later.source)
  text.prefetch(later.source + 63)
  evidence.cells.prefetch(later.source / cell_size)
  index = evidence.cells.get(references[i + prefetch_distance].source / cell_size) else return
  references.prefetch(index)
  references.prefetch(index + 2)
  evidence.ceilings.prefetch(index)
}

// Whether no byte from `start` to `end` is deeper than `limit`, if the ceilings before `end` hold.
// Only the references whose ceilings are too high to settle that are followed.
fn is_within(
  references: [Reference],
  evidence: Evidence,
  start: Size,
  end: Size,
  limit: Depth,
) -> Bool {
  first = evidence.cells.get(start / cell_size) else return false
  if first > references.size or (first > 0 and references[first - 1].end() > start) { return false }
  for i in first..references.size {
    reference = references[i]
    if reference.start >= end { break }
    if reference.end() <= start or evidence.ceilings[i] <= limit { continue }
    if limit == 0 { return false }
    distance = reference.start - reference.source
    (from, to) = (max(start, reference.start), min(end, reference.end()))
    if not is_within(references, evidence, from - distance, to - distance, limit - 1) {
      return false
    }
  }

  true
}

spec fn covers(reference: Reference, at: Int) -> Bool {
  reference.start <= at < reference.start + reference.size
}

// Where the references lead from the byte at `at`. Each can only lead into those before it.
spec fn origin(references: [Reference], at: Int) -> Int {
  last = references.last() else return at
  earlier = references[..references.size - 1]
  origin(earlier, if covers(last, at) { at - last.start + last.source } else { at })
}

// How many references are followed on the way there.
spec fn hops(references: [Reference], at: Int) -> Int {
  last = references.last() else return 0
  earlier = references[..references.size - 1]
  if covers(last, at) {
    1 + hops(earlier, at - last.start + last.source)
  } else {
    hops(earlier, at)
  }
}
