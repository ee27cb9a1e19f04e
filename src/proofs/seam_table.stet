// Why an entry keeps its signature's bits apart from its place.
part of seam_table

proof fn keeping_bits(shape: Shape, pattern: Pattern, signature: u64, place: u64) {
  spec entry = shape.entry(signature, place)
  claim if pattern.fits(signature) and place >> shape.place_bits == 0 {
    entry & shape.rest(pattern.known) == shape.rest(pattern.bits & pattern.known)
      and entry & ((u64(1) << shape.place_bits) - 1) == place
  }

  prove shape.rest(signature & pattern.known)
    == shape.rest(signature) & shape.rest(pattern.known) by bits
  prove shape.rest(signature) & ((u64(1) << shape.place_bits) - 1) == 0 by bits
  prove shape.rest(pattern.known) & ((u64(1) << shape.place_bits) - 1) == 0 by bits
  masking(shape.rest(signature), place, shape.rest(pattern.known), (u64(1) << shape.place_bits) - 1)
}

proof fn masking(rest: u64, place: u64, known: u64, place_mask: u64) {
  claim if place & place_mask == place and rest & place_mask == 0 and known & place_mask == 0 {
    (rest | place) & known == rest & known and (rest | place) & place_mask == place
  }
}
