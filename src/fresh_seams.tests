import ./mail { Mail }
import ./samples { club_mail, noise, phrases_from, sealed_pages }

fn pages_of(mail: Mail) -> List<u8> {
  var text = List<u8>()
  text_page.write(edit text, mail, 0, mail.message_count(), [])
  text
}

fn noisy_pages(count: Size) -> List<u8> {
  var mail = Mail.new()
  mail.add_message(noise(1000 * count, 1))
  copy pages_of(mail)[..count * page_size]
}

fn fresh_bytes(text: [u8], number: Size) -> [u8] {
  page = text.chunk(number, page_size)
  (start, end) = text_page.fresh_bounds(page)
  page[start..end]
}

// Returns the pages that the index gives for each phrase, which have to include all that have it.
// The table has set bits on each side, and its memory was used for something else before.
fn candidates_in(text: [u8], phrases: [List<u8>]) -> List<List<Size>> {
  var table = List.filled(9000, u8(255)), cache = Cache.new(16)
  _ = build(edit table, text)
  pages = sealed_pages(concat([[255], table, [255; 8]]))
  segment = Segment { first: 0, count: text.size / page_size, place: 0 }
  phrases.filter(phrase => phrase.size >= piece_size).map(phrase => {
    var found = List<Size>()
    query = Query.of(phrase) else panic("it's long enough")
    query.find(pages, edit cache, segment, 1, edit found)
    expect found.is_sorted() and Set.of(found).size == found.size
    expect found.all(number => number < segment.count)
    for number in 0..segment.count {
      expect found.has(number) or not fresh_bytes(text, number).contains(phrase)
    }

    found
  })
}

test "every page that has a phrase is found" (seed: u16) {
  mail = club_mail(20)
  phrases = phrases_from(mail.text, seed) + [copy mail.text[seed % 999..][..4]]
  _ = candidates_in(pages_of(mail), phrases)
}

test "so it is at each end of each page, wherever in a byte or a word the rows end" {
  count = each(1, 2, 7, 8, 55, 56, 57, 113)
  text = noisy_pages(count)
  for size in [4, 5, 100] {
    starts = List.filled_by(count, k => copy fresh_bytes(text, k).first_items(size))
    ends = List.filled_by(count, k => copy fresh_bytes(text, k).last_items(size))
    _ = candidates_in(text, starts + ends)
  }
}

// Random bytes fill the rows most, to 39%.
test "each further byte of a phrase rules out over half of the other pages" {
  (text, size) = (noisy_pages(60), each(4, 5, 6, 8, 30))
  phrases = List.filled_by(40, k => copy fresh_bytes(text, k)[k..k + size])
  others = candidates_in(text, phrases).sum(found => found.size - 1)
  expect others <= (40 * 59) >> (size - 3)
}

test "the format, worked by hand" {
  var mail = Mail.new(), table = List<u8>()
  mail.add_message("abcde")
  expect build(edit table, pages_of(mail).repeat(3)) == 6  // Before "a" and "e".
  var expected = List.filled(3 * 256, u8(0))
  for window in [0x6463_6261, 0x6564_6362] {
    row = window * 0x9e37_79b1 % (1 << 32) / (1 << 21)
    for bit in 3 * row..3 * row + 3 { expected[bit / 8] |= u8(1) << (bit % 8) }
  }

  expect table == expected
}

expect Query.of("abc") is none
