fn reference(start: Size, source: Size, size: Size) -> Reference {
  Reference { start, source, size }
}

// Checks with the weakest evidence, so that every chain is followed.
fn accepts(text: [u8], references: [Reference], max_depth: Depth) -> Bool {
  ceilings = List.filled(references.size, max_depth)
  are_sound(text, references, Evidence { ceilings, cells: [0] }, max_depth)
}

test "a chain is accepted up to the chosen depth, and no further" {
  chain = [reference(3, 0, 2), reference(6, 3, 2)]
  expect accepts("ab ab ab", chain, 2)
  expect not accepts("ab ab ab", chain, 1)
  expect accepts("ab ab ab", [reference(3, 0, 2), reference(6, 0, 2)], 1)
  expect accepts("ab ab ab", [], 0)
}

test "depth is counted for each byte, and not for each reference" {
  // The last reference repeats only the fresh part of what the second one repeats.
  expect accepts("aab ab b", [reference(1, 0, 1), reference(4, 1, 2), reference(7, 5, 1)], 2)
}

test "references that would lose text are refused" {
  expect not accepts("ab ac", [reference(3, 0, 2)], 9)                      // Different bytes
  expect not accepts("ab ab", [reference(0, 3, 2)], 9)                      // A later source
  expect not accepts("aaaa", [reference(1, 0, 3)], 9)                       // Its own source
  expect not accepts("ab a", [reference(3, 0, 2)], 9)                       // Past the end
  expect not accepts("ab ab", [reference(3, 0, 0)], 9)                      // Empty
  expect not accepts("ab ab", [reference(3, 0, 2), reference(4, 1, 1)], 9)  // Overlapping
}

test "false evidence is refused" {
  chain = [reference(3, 0, 2), reference(6, 3, 2)]
  expect are_sound("ab ab ab", chain, Evidence { ceilings: [1, 2], cells: [0] }, 2)
  expect not are_sound("ab ab ab", chain, Evidence { ceilings: [1, 1], cells: [0] }, 1)
  expect not are_sound("ab ab ab", chain, Evidence { ceilings: [0, 1], cells: [0] }, 1)
  expect not are_sound("ab ab ab", chain, Evidence { ceilings: [1, 2], cells: [0] }, 1)
  expect not are_sound("ab ab ab", chain, Evidence { ceilings: [1, 1], cells: [2] }, 1)
  expect not are_sound("ab ab ab", chain, Evidence { ceilings: [], cells: [] }, 2)
}
