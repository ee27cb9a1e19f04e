fn reference(start: Size, source: Size, size: Size) -> Reference {
  Reference { start, source, size }
}

test "a chain is accepted up to the chosen depth, and no further" {
  chain = [reference(3, 0, 2), reference(6, 3, 2)]
  expect are_sound("ab ab ab", chain, 2)
  expect not are_sound("ab ab ab", chain, 1)
  expect are_sound("ab ab ab", [reference(3, 0, 2), reference(6, 0, 2)], 1)
  expect are_sound("ab ab ab", [], 0)
}

test "depth is counted for each byte, and not for each reference" {
  // The last reference repeats only the fresh part of what the second one repeats.
  expect are_sound("aab ab b", [reference(1, 0, 1), reference(4, 1, 2), reference(7, 5, 1)], 2)
}

test "references that would lose text are refused" {
  expect not are_sound("ab ac", [reference(3, 0, 2)], 9)                      // Different bytes
  expect not are_sound("ab ab", [reference(0, 3, 2)], 9)                      // A later source
  expect not are_sound("aaaa", [reference(1, 0, 3)], 9)                       // Its own source
  expect not are_sound("ab a", [reference(3, 0, 2)], 9)                       // Past the end
  expect not are_sound("ab ab", [reference(3, 0, 0)], 9)                      // Empty
  expect not are_sound("ab ab", [reference(3, 0, 2), reference(4, 1, 1)], 9)  // Overlapping
}
