import ./mail { Mail }
import ./pieces { Reference }
import ./parser_model
import ./samples { club_mail, mail_of, noise, sealed_pages, tangled_mail }

fn store(mail: Mail, references: [Reference], max_depth: Depth) -> (Pages, StoredText) {
  var contents = List<u8>()
  text_page.write(edit contents, mail, 0, mail.message_count(), references)
  starts = contents.chunks(page_size).map(page => text_page.start_of(page))
  segments = [Segment { first: 0, count: starts.size, place: 0 }].list()
  text = StoredText { size: mail.text.size, max_depth, segments, directory: contents.size }
  (sealed_pages(contents + directory_of(starts, text.size)), text)
}

fn expect_reads_back(mail: Mail, max_depth: Depth) {
  (pages, text) = store(mail, parser_model.find_references(mail, max_depth), max_depth)
  var reader = TextReader.new(pages, text, 16)
  expect reader.bytes(0, text.size) == mail.text
  for index in 0..mail.message_count() {
    (start, end) = (mail.bounds[index], mail.bounds[index + 1])
    expect reader.bytes(start, end)[..] == mail.text[start..end]
    if start == end { continue }
    for at in [start, end - 1] {
      step = reader.step_at(at)
      expect step.message == index and step.message_start == start
    }
  }
}

test "every message reads back, and each byte knows its message" (seed: u16, depth: u8) {
  expect_reads_back(tangled_mail(seed), depth % 5)
}

test "so do those of a club's mail, on many pages" { expect_reads_back(club_mail(80), each(0, 16)) }

test "a run, a reference or a message may end anywhere near the edge of a page" {
  fresh = noise(each(page_size - 60..page_size - 15), 1)
  var mail = Mail.new()
  for message in [concat([fresh, fresh[..30]]), concat([fresh[..300], "!"])] {
    mail.add_message(message)
  }

  expect_reads_back(mail, 2)
}

test "long references from far back read back" {
  var mail = Mail.new()
  mail.add_message(noise(1000, 1).repeat(140))
  references = [
    Reference { start: 1000, source: 0, size: 300 },
    Reference { start: 70_000, source: 0, size: 70_000 },
  ]

  (pages, text) = store(mail, references, 2)
  var reader = TextReader.new(pages, text, 16)
  expect reader.bytes(69_000, 140_000)[..] == mail.text[69_000..]
}

const chain = [
  Reference { start: 3, source: 0, size: 2 },
  Reference { start: 5, source: 2, size: 3 },
]

test "any part of the text reads back" {
  mail = mail_of(["ab-ab-ab!"])
  (pages, text) = store(mail, chain, 2)
  var reader = TextReader.new(pages, text, 16)
  for start in 0..=9 {
    for end in start..=9 { expect reader.bytes(start, end)[..] == mail.text[start..end] }
  }

  expect reader.bytes(0, 10) fails Unreadable.damaged
}

test "a chain that's deeper than the archive says is refused" {
  (pages, text) = store(mail_of(["ab-ab-ab!"]), chain, 1)
  var reader = TextReader.new(pages, text, 16)
  expect reader.bytes(6, 9) fails Unreadable.damaged
}
