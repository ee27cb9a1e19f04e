// Why each page that a build wrote can be read, where the archive says that it is.
part of round_trip

proof fn can_be_read(parts: Parts, mail: Mail, text: StoredText) {
  require parts.store(mail), parts.are_sound(mail, 255)
  require are_numbered(text.segments), archive.describe(parts.contents, text.size, text.segments)
  claim text.is_of(parts.file, mail)

  are_placed_in_order(parts.segments, parts.pages, parts.contents)
  same_segments(text.segments, parts.segments, text.segments.size)
  prove text.segments == parts.segments
  each_page(parts.pages, mail, mail.text.size)
  prove every page: Size {
    if text.place_of(page) returns place { is_sound(page_of(parts.file, place), mail) }
  } by {
    if text.place_of(page) returns place {
      prove appears_at(parts.contents, nth(parts.pages, page), place * 1024)
      sealed_page(parts.file, parts.contents, place)
    }
  }
}

spec fn nth(pages: [u8], page: Int) -> [u8] {
  if 0 <= page < pages.size / 1024 { pages[page * 1024..page * 1024 + 1024] } else { [] }
}

proof fn sealed_page(file: [u8], contents: [u8], page: Int) {
  require pages.seals(file, contents), 0 <= page < contents.size / 1024
  claim page_of(file, page) == nth(contents, page)
}

proof fn same_segments(a: [Segment], b: [Segment], count: Int) {
  require are_numbered(a), are_numbered(b), a.size == b.size, 0 <= count <= a.size
  require every i in 0..a.size { a[i].count == b[i].count and a[i].place == b[i].place }
  claim every i in 0..count { a[i] == b[i] }

  if count > 0 { same_segments(a, b, count - 1) }
}

proof fn are_placed_in_order(segments: [Segment], text: [u8], contents: [u8]) {
  require are_placed(segments, text, contents)
  claim are_numbered(segments)
  claim every segment in segments {
    (segment.first + segment.count) * 1024 <= text.size
      and appears_at(
        contents,
        text[segment.first * 1024..(segment.first + segment.count) * 1024],
        segment.place * 1024,
      )
  }

  if segments.last() is some(last) {
    are_placed_in_order(segments[..segments.size - 1], text[..last.first * 1024], contents)
  }
}

proof fn each_page(text: [u8], mail: Mail, end: Int) {
  require lay_out(text, mail, 0, end)
  require every reference in references_in(text) { reference.repeats_in(mail.text) }
  decreases text.size
  claim every page in 0..text.size / 1024 { page_in(nth(text, page)).is_sound(mail) }

  if text.size >= 1024 {
    spec (rest, last) = (text[..text.size - 1024], text[text.size - 1024..])
    each_page(rest, mail, page_in(last).start)
  }
}
