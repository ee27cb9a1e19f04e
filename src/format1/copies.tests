import random
import /src/pieces { Reference }
import ./writer { first_column, pages_of, write_copies, write_text }
import /src/samples { mail_of }
import ./stored_text

test "the table finds the same copies as a look at every reference" {
  // These counts are on both sides of each new level of the tree.
  count = each(0, 1, 8, 9, 64, 65, 513)
  var rng = random.new(u64(count))
  references = List.filled_by(count, i => {
    Reference { start: 100 + i * 20, source: rng.below(80 + i), size: 1 + rng.below(20) }
  })

  mail = mail_of(["x".repeat(100 + count * 20)])
  var at = first_column
  var pages = pages_of((edit out) => {
    write_text(edit out, mail, references, 255)
    write_copies(edit out, references)
  })

  text = StoredText.open(edit pages, edit at)
  copies = Copies.open(edit pages, edit at)
  expect at == pages.size
  for start in 0..100 + count {
    end = start + 1 + rng.below(12)
    expected = references
      .filter(r => r.source <= start and end <= r.source + r.size)
      .map(r => Size(r.start + start - r.source))
    expect copies.find(edit pages, text, start, end) == expected
  }
}
