import random
import ./samples { sealed_pages }

test "a table has just the seams that fit a pattern, as far as it keeps their signatures" {
  shape = each(
    Shape { bucket_bits: 5, place_bits: 9, entry_width: 4 },
    Shape { bucket_bits: 1, place_bits: 30, entry_width: 7 },
  )

  var rng = random.new(1), contents = List.filled(each(0, 9000), u8(255)), cache = Cache.new(16)
  signatures = List.filled_by(500, _ => u64(rng.below(1 << 10)) << 54)
  count = build(edit contents, shape, add => {
    for place, signature in signatures { add(signature, place) }
  })

  expect count == 500
  (pages, table) = (sealed_pages(contents), Table { shape, address: 0 })
  for leading in 0..=10 {
    pattern = Pattern { known: ~(~u64(0) >> leading) | (1 << 55), bits: signatures[leading] }
    var places = List<Size>()
    table.find(pages, edit cache, pattern, table.rows(pages, edit cache, pattern), edit places)
    expect places.sorted() == List
      .filled_by(500, i => Size(i))
      .filter(i => { ((signatures[i] ^ pattern.bits) & pattern.known) == 0 })
  }
}
