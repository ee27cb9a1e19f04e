// Text as fresh pieces and references. A list of references describes a whole text: whatever none
// of them covers is fresh.

// How many references are followed to get from a byte to the fresh text that holds it.
pub type Depth = u8

// References are found by position through a directory, with an entry for each cell of the text.
pub const cell_size = 512

// The `size` bytes at `start` repeat those at `source`.
pub data Reference { start: Size, source: Size, size: Size }

pub fn Reference.end(self) -> Int { @start + @size }

pub fn Reference.source_end(self) -> Int { @source + @size }

// Whether a text can be stored with these references. The builder's search for them is a
// heuristic, so this has the last word before anything is written.
pub fn are_sound(text: [u8], references: [Reference], max_depth: Depth) -> Bool {
  // Following the references from any byte leads to an equal byte, within the chosen depth.
  claim if result {
    every at in 0..text.size {
      0 <= origin(references, at) <= at
        and text[origin(references, at)] == text[at]
        and hops(references, at) <= max_depth
    }
  }

  // The references are in order, don't overlap, and each repeats text that ends before it starts.
  claim if result {
    every i, reference in references {
      reference.size > 0
        and reference.source + reference.size <= reference.start
        and reference.start + reference.size <= text.size
        and (i == 0 or references[i - 1].start + references[i - 1].size <= reference.start)
    }
  }

  var depths = List.filled(text.size, Depth(0)), done = 0
  for i, reference in references {
    invariant done == if i == 0 { 0 } else { references[i - 1].end() }
    invariant every at in 0..text.size {
      0 <= origin(references[..i], at) <= at
        and text[origin(references[..i], at)] == text[at]
        and depths[at] == hops(references[..i], at)
        and depths[at] <= max_depth
    }

    Reference { start, source, size } = reference
    if size == 0 or start < done or source + size > start or start + size > text.size {
      return false
    }

    if text[start..start + size] != text[source..source + size] { return false }
    if depths[source..source + size].any(depth => depth >= max_depth) { return false }
    deepen(edit depths, reference)
    done = start + size
  }

  true
}

// Makes each byte of a reference one deeper than the byte that it repeats.
pub fn deepen(edit depths: [Depth], reference: Reference) {
  require reference.source_end() <= reference.start, reference.end() <= depths.size
  claim every at in 0..depths.size {
    depths[at]
      == if covers(reference, at) {
        (old depths)[at - reference.start + reference.source] + 1
      } else {
        (old depths)[at]
      }
  }

  for i in 0..reference.size {
    depths[reference.start + i] = depths[reference.source + i] + 1
  }
}

spec fn covers(reference: Reference, at: Int) -> Bool {
  reference.start <= at < reference.start + reference.size
}

// Where the references lead from the byte at `at`. Each can only lead into those before it.
spec fn origin(references: [Reference], at: Int) -> Int {
  last = references.last() else return at
  earlier = references[..references.size - 1]
  origin(earlier, if covers(last, at) { at - last.start + last.source } else { at })
}

// How many references are followed on the way there.
spec fn hops(references: [Reference], at: Int) -> Int {
  last = references.last() else return 0
  earlier = references[..references.size - 1]
  if covers(last, at) {
    1 + hops(earlier, at - last.start + last.source)
  } else {
    hops(earlier, at)
  }
}
