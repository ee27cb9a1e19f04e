import /src/mail { Mail }
import /src/samples { club_mail, noise, phrases_from, sealed_pages }
import /src/text_page

// Replaces `out` with the table that those releases wrote for a segment's pages.
fn build(edit out: List<u8>, pages: [u8]) {
  shape = shape_for(pages.size / page_size)
  _ = seam_table.build(edit out, shape, add => {
    for number in 0..pages.size / page_size {
      page = concat([pages.chunk(number, page_size), [0; piece_size]])
      (start, end) = text_page.fresh_bounds(page) catch _ { panic("the page was just written") }
      for seam in start.round_up(piece_size)..end by piece_size {
        add(signature_of(page[seam - piece_size..]), number)
      }
    }
  })
}

// Returns the pages that the index gives for each phrase, which have to include all that have it.
fn candidates_in(mail: Mail, phrases: [List<u8>]) -> List<List<Size>> {
  var text = List<u8>(), table = List<u8>(), cache = Cache.new(16)
  text_page.write(edit text, mail, 0, mail.message_count(), [])
  build(edit table, text)
  (pages, segment) =
    (sealed_pages(table), Segment { first: 0, count: text.size / page_size, place: 0 })
  phrases.filter(phrase => phrase.size >= piece_size).map(phrase => {
    var found = List<Size>()
    var query = Query.of(phrase) else panic("it's long enough")
    query.rank(pages, edit cache, segment, 0)
    query.find(pages, edit cache, segment, 0, edit found)
    for number in 0..segment.count {
      page = text.chunk(number, page_size)
      (start, end) = text_page.fresh_bounds(page)
      expect found.has(number) or not page[start..end].contains(phrase)
    }

    found
  })
}

test "every page that has a phrase is found" (seed: u16) {
  mail = club_mail(20)
  _ = candidates_in(mail, phrases_from(mail.text, seed) + [copy mail.text[seed % 999..][..4]])
}

test "few others are, however the phrase lies and up to the page's last byte" {
  var mail = Mail.new()
  mail.add_message(noise(20_000, 1))
  size = each(4, 5, 8, 30)
  phrases = List.filled_by(8, k => copy mail.text[2000 - k - size..2000 - k])
  expect candidates_in(mail, phrases).all(found => found.has(1) and found.size <= 2)
}

expect Query.of("abc") is none
