fn shown(number: Size) -> List<u8> {
  var buffer = Buffer.new()
  buffer.add_number(number)
  buffer.into_list()
}

test "numbers are written as the library writes them" (number: u32, shift: u8) {
  expect shown(number >> (shift % 32))[..] == "{number >> (shift % 32)}".bytes
}

test "so are those on each side of a new digit, and every value of each half" {
  for digits in 0..12 {
    for number in [10.pow(digits) - 1, 10.pow(digits)] {
      expect shown(number)[..] == "{number}".bytes
    }
  }

  for half in 0..10_000 { expect shown(half * 10_001)[..] == "{half * 10_001}".bytes }
}

test "pieces of any size are appended whole, and no more" (sizes: List<u8>) {
  var buffer = Buffer.new(), expected = List<u8>()
  source = List.filled_by(300, i => u8.wrap(i))
  for size in sizes {
    buffer.add_start_of(source[..Int(size) + size % 7], size)
    expected.extend(source[..size])
  }

  expect buffer.contents() == expected[..]
}
