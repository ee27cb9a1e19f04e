// Why a seam's signature agrees with a phrase on the bits that the phrase gives.
part of fresh_seams

proof fn masked_load(page: [u8], at: Size, bytes: [u8], known: [u8], from: Size) {
  require at + 4 <= page.size, from + 4 <= bytes.size, from + 4 <= known.size
  require every i in 0..4 { page[at + i] & known[from + i] == bytes[from + i] }
  claim page.load_le32(at) & known.load_le32(from) == bytes.load_le32(from)
}

proof fn masked_signature(before: u32, piece: u32, after: u32, a: u32, b: u32, c: u32) {
  spec known = signature(piece_bits(b), nearby_bits(a, c))
  claim signature(piece_bits(piece), nearby_bits(before, after)) & known
    == signature(piece_bits(piece & b), nearby_bits(before & a, after & c)) & known
}
