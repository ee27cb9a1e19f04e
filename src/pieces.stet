// Text as fresh pieces and references. A list of references describes a whole text: whatever none
// of them covers is fresh.

import parallel

// How many references are followed to get from a byte to the fresh text that holds it.
pub type Depth = u8

// References are found by position through a directory, with an entry for each cell of the text.
pub const cell_size = 512

// The `size` bytes at `start` repeat those at `source`.
pub data Reference { start: Size, source: Size, size: Size }

pub fn Reference.end(self) -> Int { @start + @size }

pub fn Reference.source_end(self) -> Int { @source + @size }

// Why the chains are short enough, according to the builder. None of it is taken on trust.
pub data Evidence {
  ceilings: [Depth],  // For each reference, a depth that none of its bytes exceeds.
  cells: [Size],      // For each cell, a number of references that all end by its start.
}

const batch_size = 1 << 14
const prefetch_distance = 8

// Whether a text can be stored with these references. The builder's search for them is a
// heuristic, so this has the last word before an archive is finished.
pub fn are_sound(
  text: [u8],
  references: [Reference],
  evidence: Evidence,
  max_depth: Depth,
) -> Bool {
  // Following the references from any byte leads to an equal byte, within the chosen depth.
  claim if result {
    every at in 0..text.size {
      0 <= origin(references, at) <= at
        and text[origin(references, at)] == text[at]
        and hops(references, at) <= max_depth
    }
  }

  // The references are in order, don't overlap, and each repeats text that ends before it starts.
  claim if result {
    every i, reference in references {
      reference.size > 0
        and reference.source + reference.size <= reference.start
        and reference.start + reference.size <= text.size
        and (i == 0 or references[i - 1].start + references[i - 1].size <= reference.start)
    }
  }

  claim if result {
    every reference in references { repeats(text, reference) }
  }

  if evidence.ceilings.size != references.size or not are_in_order(references, text.size) {
    return false
  }

  verdicts = parallel.filled_by(references.size.ceil_div(batch_size), batch => {
    first = batch * batch_size
    are_true(text, references, evidence, max_depth, first, min(first + batch_size, references.size))
  })

  if not verdicts.all(verdict => verdict) { return false }
  prove every i in 0..references.size { is_true(text, references, evidence, max_depth, i) } by {
    prove verdicts[i / batch_size]
  }

  proof all_lead_back(text, references, evidence, max_depth, text.size)
  true
}

fn are_in_order(references: [Reference], text_size: Size) -> Bool {
  claim if result {
    is_ordered(references) and every reference in references { reference.end() <= text_size }
  }

  var done = 0
  for reference in references {
    if reference.size == 0 or reference.start < done or reference.source_end() > reference.start {
      return false
    }

    done = reference.end()
  }

  done <= text_size
}

fn are_true(
  text: [u8],
  references: [Reference],
  evidence: Evidence,
  max_depth: Depth,
  first: Size,
  end: Size,
) -> Bool {
  claim if result and is_ordered(references) {
    every i in first..end { is_true(text, references, evidence, max_depth, i) }
  }

  for i in first..end {
    prefetch_after(text, references, evidence, i)
    Reference { start, source, size } = references[i]
    ceiling = evidence.ceilings[i]
    if text[start..start + size] != text[source..source + size] { return false }
    if ceiling == 0 or ceiling > max_depth { return false }
    if not is_within(references, evidence, source, source + size, ceiling - 1) { return false }
  }

  true
}

inline fn prefetch_after(text: [u8], references: [Reference], evidence: Evidence, i: Size) {
  later = references.get(i + 2 * prefetch_distance) else return
  text.prefetch(later.source)
  text.prefetch(later.source + 63)
  evidence.cells.prefetch(later.source / cell_size)
  index = evidence.cells.get(references[i + prefetch_distance].source / cell_size) else return
  references.prefetch(index)
  references.prefetch(index + 2)
  evidence.ceilings.prefetch(index)
}

// Whether no byte from `start` to `end` is deeper than `limit`. Only the references whose ceilings
// are too high to settle that are followed.
fn is_within(
  references: [Reference],
  evidence: Evidence,
  start: Size,
  end: Size,
  limit: Depth,
) -> Bool {
  claim if result and is_ordered(references) and ceilings_hold(references, evidence, end) {
    every at in start..end { hops(references, at) <= limit }
  }

  spec trusted = is_ordered(references) and ceilings_hold(references, evidence, end)
  proof steps(references)
  first = evidence.cells.get(start / cell_size) else return false
  if first > references.size or (first > 0 and references[first - 1].end() > start) { return false }
  for i in first..references.size {
    invariant if trusted {
      every k in 0..i {
        every at in start..end {
          if covers(references[k], at) { hops(references, at) <= limit }
        }
      }
    }

    reference = references[i]
    if reference.start >= end { break }
    if reference.end() <= start or evidence.ceilings[i] <= limit { continue }
    if limit == 0 { return false }
    distance = reference.start - reference.source
    (from, to) = (max(start, reference.start), min(end, reference.end()))
    if not is_within(references, evidence, from - distance, to - distance, limit - 1) {
      return false
    }
  }

  true
}

pub spec fn repeats(text: [u8], reference: Reference) -> Bool {
  Reference { start, source, size } = reference
  source + size <= start <= text.size - size
    and text[start..start + size] == text[source..source + size]
}

spec fn covers(reference: Reference, at: Int) -> Bool {
  reference.start <= at < reference.start + reference.size
}

// Where the references lead from the byte at `at`. Each can only lead into those before it.
spec fn origin(references: [Reference], at: Int) -> Int {
  last = references.last() else return at
  earlier = references[..references.size - 1]
  origin(earlier, if covers(last, at) { at - last.start + last.source } else { at })
}

// How many references are followed on the way there.
pub spec fn hops(references: [Reference], at: Int) -> Int {
  last = references.last() else return 0
  earlier = references[..references.size - 1]
  if covers(last, at) {
    1 + hops(earlier, at - last.start + last.source)
  } else {
    hops(earlier, at)
  }
}

// The references don't overlap, and each repeats text that ends before it starts.
spec fn is_ordered(references: [Reference]) -> Bool {
  every i, reference in references {
    reference.size > 0
      and reference.source + reference.size <= reference.start
      and every k in 0..i { references[k].start + references[k].size <= reference.start }
  }
}

// No byte before `end` is deeper than the ceiling of the reference that covers it.
spec fn ceilings_hold(references: [Reference], evidence: Evidence, end: Int) -> Bool {
  every i, reference in references {
    every at in 0..end {
      if covers(reference, at) { hops(references, at) <= (evidence.ceilings.get(i) else 0) }
    }
  }
}

// Reference `i` repeats its source, and keeps to its ceiling if the bytes before it keep to theirs.
spec fn is_true(
  text: [u8],
  references: [Reference],
  evidence: Evidence,
  max_depth: Depth,
  i: Int,
) -> Bool {
  Reference { start, source, size } = references.get(i) else return false
  ceiling = evidence.ceilings.get(i) else return false
  max(start, source) + size <= text.size
    and text[start..start + size] == text[source..source + size]
    and ceiling <= max_depth
    and if ceilings_hold(references, evidence, source + size) {
      every at in source..source + size { hops(references, at) < ceiling }
    }
}

// With the references in order, a chain can be followed one step at a time through the whole list.
proof fn steps(references: [Reference]) {
  claim every at: Int {
    if every reference in references { not covers(reference, at) } {
      origin(references, at) == at and hops(references, at) == 0
    }
  }

  claim every i, reference in references {
    every at: Int {
      if is_ordered(references) and covers(reference, at) {
        origin(references, at) == origin(references, at - reference.start + reference.source)
          and hops(references, at) == 1 + hops(references, at - reference.start + reference.source)
      }
    }
  } by {
    moves(references, i, at)
  }
}

proof fn moves(references: [Reference], i: Int, at: Int) {
  claim if is_ordered(references)
      and references.get(i) is some(reference)
      and covers(reference, at) {
    origin(references, at) == origin(references, at - reference.start + reference.source)
      and hops(references, at) == 1 + hops(references, at - reference.start + reference.source)
  }

  if references.size > 0 { moves(references[..references.size - 1], i, at) }
}

// Each reference was checked on the assumption that the bytes before it are sound. So they all are.
proof fn all_lead_back(
  text: [u8],
  references: [Reference],
  evidence: Evidence,
  max_depth: Depth,
  end: Int,
) {
  require is_ordered(references), 0 <= end <= text.size
  require every i in 0..references.size { is_true(text, references, evidence, max_depth, i) }
  claim ceilings_hold(references, evidence, end)
  claim every at in 0..end {
    0 <= origin(references, at) <= at
      and text[origin(references, at)] == text[at]
      and hops(references, at) <= max_depth
  }

  if end > 0 {
    all_lead_back(text, references, evidence, max_depth, end - 1)
    steps(references)
  }
}
