// Bytes that are appended a few at a time. There's always room to write past the end, so a short
// piece is copied with a fixed size, which needs no call and no loop.

const short_size = 64

pub type Buffer { bytes: List<u8> = [], pub readonly size: Size = 0 }

pub fn Buffer.new() -> Buffer { Buffer {} }

pub inline fn Buffer.contents(self) -> [u8] { @bytes[..@size] }

pub fn Buffer.into_list(take self) -> List<u8> {
  @bytes.truncate(@size)
  take @bytes
}

pub inline fn Buffer.truncate(edit self, size: Size) { @size = min(size, @size) }

pub inline fn Buffer.make_room(edit self, more: Size) {
  if @size + more > @bytes.size { @grow(more) }
}

fn Buffer.grow(edit self, more: Size) {
  @bytes.grow_to(@size + more + min(@size, 1 << 16) + 256, 0)
}

pub inline fn Buffer.add(edit self, piece: [u8]) {
  @make_room(piece.size)
  @bytes[@size..@size + piece.size].copy_from(piece)
  @size += piece.size
}

// Appends the first `size` bytes of `from`, which is quicker if it has more after them.
pub inline fn Buffer.add_start_of(edit self, from: [u8], size: Size) {
  if size > short_size or from.size < short_size { return @add(from[..size]) }
  @make_room(short_size)
  @bytes[@size..@size + short_size].copy_from(from[..short_size])
  @size += size
}

// Appends part of another buffer.
pub inline fn Buffer.add_part(edit self, other: Buffer, start: Size, size: Size) {
  @add_start_of(other.bytes[start..], size)
}

pub inline fn Buffer.prefetch(self, at: Size) { @bytes.prefetch(at) }

// Appends a number in decimal.
pub inline fn Buffer.add_number(edit self, number: Size) {
  if not (0 < number < 100_000_000) { return @add("{number}") }

  // Each step splits every lane in two, until there's a digit in each byte.
  n = u64(number)
  fours = (n / 10_000) | ((n % 10_000) << 32)
  hundreds = ((fours *% 10_486) >> 20) & 0x7f_0000_007f
  twos = hundreds | ((fours -% 100 *% hundreds) <<% 16)
  tens = ((twos *% 103) >> 10) & 0x000f_000f_000f_000f
  digits = tens | ((twos -% 10 *% tens) <<% 8)
  zeros = (digits.trailing_zeros() >> 3) & 7
  @make_room(8)
  @bytes.store_le64(@size, (digits | 0x3030_3030_3030_3030) >> (8 * zeros))
  @size += 8 - zeros
}
