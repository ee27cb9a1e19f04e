// How the bits of a word are those of the table's bytes.
part of fresh_seams

proof fn bits_of_load(bytes: [u8], at: Int) {
  claim if 0 <= at and at + 8 <= bytes.size {
    every k in 0..64 { has_bit(bytes.load_le64(at), k) == is_set(bytes, 8 * at + k) }
  }
}
