// Why a joint's signature agrees with a phrase on the bits that the phrase gives.
part of joints

spec fn is_mark(byte: u8) -> Bool { byte == '>' or byte == ' ' }

proof fn agreeing(
  stored: [u8; head_size + tail_size],
  wanted: [u8; head_size + tail_size],
  head: Size,
  tail: Size,
) {
  require head > 0, tail > 0
  require every k in 0..head_size + tail_size {
    if -head <= k - head_size < tail { stored[k] == wanted[k] }
  }

  claim signature(stored) & known_bits(wanted, head, tail)
    == signature(wanted) & known_bits(wanted, head, tail)

  spec (far, mask) = (far_tail_at(wanted), near_mask(head, tail))
  spec far_size = head_size + tail - far
  spec (x, y) = (stored.load_le64(head_size - 4), wanted.load_le64(head_size - 4))
  prove x & mask == y & mask

  prove if far_size >= 1 { far_tail_at(stored) == far }
  prove if far_size >= 1 { stored.load_le32(far) & 255 == wanted.load_le32(far) & 255 }
  prove if far_size >= 2 {
    stored.load_le32(far) & 65535 == wanted.load_le32(far) & 65535
  }

  prove signature(stored) == joined(x, hashes_of(stored))
    and signature(wanted) == joined(y, hashes_of(wanted))
  prove known_bits(wanted, head, tail) == known_of(mask, head >= head_size - 1, far_size)
  joining(x, y, mask, hashes_of(stored), hashes_of(wanted), head >= head_size - 1, far_size)
}

spec data Hashes { byte: u64, pair: u64, tail: u64, head: u64 }

spec fn hashes_of(around: [u8; head_size + tail_size]) -> Hashes {
  far = far_tail_at(around)
  (bytes, marks) = (around.load_le32(far), u32(far) << 8)
  Hashes {
    byte: hash((bytes & 255) ^ marks),
    pair: hash((bytes & 65535) ^ (marks << 8)),
    tail: hash(bytes ^ marks),
    head: hash(around.load_le32(1)),
  }
}

spec fn joined(near: u64, far: Hashes) -> u64 {
  near_bits(near) | far_bits(far.byte, far.pair, far.tail, far.head)
}

spec fn known_of(mask: u64, has_head: Bool, far_size: Int) -> u64 {
  near_bits(mask)
    | (if has_head { far_head_bits } else { 0 })
    | (if far_size >= 1 { far_byte_bits } else { 0 })
    | (if far_size >= 2 { far_pair_bits } else { 0 })
    | (if far_size >= 4 { far_tail_bits } else { 0 })
}

proof fn joining(x: u64, y: u64, mask: u64, a: Hashes, b: Hashes, has_head: Bool, far_size: Int) {
  require x & mask == y & mask, not has_head or a.head == b.head
  require far_size < 1 or a.byte == b.byte,
    far_size < 2 or a.pair == b.pair,
    far_size < 4 or a.tail == b.tail
  claim joined(x, a) & known_of(mask, has_head, far_size)
    == joined(y, b) & known_of(mask, has_head, far_size)
}

const case_bits = u64(0x2020_2020_2020_2020)

proof fn agreeing_but_for_case(
  stored: [u8; head_size + tail_size],
  wanted: [u8; head_size + tail_size],
  head: Size,
  tail: Size,
) {
  require head > 0, tail > 0
  require every k in 0..head_size + tail_size {
    if -head <= k - head_size < tail { stored[k].lower_ascii() == wanted[k] }
  }

  claim (stored.load_le64(head_size - 4) | case_bits) & near_mask(head, tail)
    == (wanted.load_le64(head_size - 4) | case_bits) & near_mask(head, tail)
}

proof fn flipping(x: u64, y: u64, mask: u64, far: Hashes) {
  require (x | case_bits) & mask == (y | case_bits) & mask
  claim joined(x, far) & near_bits(mask)
    == near_bits(y ^ ((x ^ y) & (case_before | case_after))) & near_bits(mask)
}
