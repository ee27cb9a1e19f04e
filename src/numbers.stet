// Numbers in the archive take as many whole bytes as their largest needs, lowest byte first.
import ./page_format { number_in }

// A count of bytes. A number is read with one load of 8 bytes, so those must all be there.
pub type Width = Int where 0 <= it <= 7

pub const spare_size = 8

// No list is longer than this many bytes can count, so they hold any position.
pub const position_width = 6
pub const position_limit = 1 << (8 * position_width)

pub inline fn bits_for(number: Size) -> Int { u64(number).bit_width() }

pub inline fn width_for(number: Size) -> Width { (bits_for(number) + 7) >> 3 }

pub inline fn load(bytes: [u8], at: Size, width: Width) -> Size {
  claim result == number_in(bytes, at, width)

  proof low_bytes(bytes, at, width)
  Int(bytes.load_le64(at) & ((u64(1) << (8 * width)) - 1))
}

// Writes a number that fits `width` at `at`, and moves `at` past it. The bytes after it may change.
pub inline fn store(edit bytes: [u8], edit at: Size, number: Size, width: Width) {
  claim at == old at + width and at <= bytes.size
  claim bytes[..old at] == (old bytes)[..old at]
  claim if number < 1 << (8 * width) { number_in(bytes, old at, width) == number }

  bytes.store_le64(at, u64(number))
  at += width
}

pub inline fn append(edit bytes: List<u8>, number: Size, width: Width) {
  claim (old bytes).is_prefix_of(bytes) and bytes.size == old bytes.size + width
  claim if number < 1 << (8 * width) { number_in(bytes, old bytes.size, width) == number }

  size = bytes.size + width
  bytes.put_le64(u64(number))
  bytes.truncate(size)
}

pub proof fn low_bytes(bytes: [u8], at: Int, width: Width) {
  claim if 0 <= at and at + 8 <= bytes.size {
    Int(bytes.load_le64(at) & ((u64(1) << (8 * width)) - 1)) == number_in(bytes, at, width)
  } by {
    loads_64(bytes, at)
  }
}
