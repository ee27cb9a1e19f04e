import /src/mail { Mail }
import ./writer { first_column, pages_of, write_text }
import /src/parser_model
import /src/samples { mail_of, tangled_mail }

fn store(mail: Mail, references: [Reference], max_depth: Depth) -> (StoredText, Pages) {
  var pages = pages_of((edit out) => write_text(edit out, mail, references, max_depth))
  var at = first_column
  text = StoredText.open(edit pages, edit at)
  (text, pages)
}

fn read_all(text: StoredText, edit pages: Pages, start: Size, end: Size) -> List<u8> {
  var out = List<u8>()
  text.read(edit pages, start, end, edit out)
  out
}

test "every message and every reference reads back" (seed: u16, depth: u8) {
  mail = tangled_mail(seed)
  references = parser_model.find_references(mail, depth % 5)
  var (text, pages) = store(mail, references, depth % 5)
  expect List.filled_by(text.reference_count(), i => text.reference(edit pages, i)) == references
  expect text.fresh_size() == mail.text.size - references.sum(reference => Int(reference.size))
  expect text.message_count() == mail.message_count()
  for index in 0..mail.message_count() {
    (start, end) = (mail.bounds[index], mail.bounds[index + 1])
    expect text.message(edit pages, index) == Message { index, start, end }
    expect read_all(text, edit pages, start, end)[..] == mail.text[start..end]
    if start < end {
      expect text.message_at(edit pages, start).index == index
      expect text.message_at(edit pages, end - 1).index == index
    }
  }
}

const chain = [
  Reference { start: 3, source: 0, size: 2 },
  Reference { start: 5, source: 2, size: 3 },
]

test "any part of the text reads back" {
  mail = mail_of(["ab-ab-ab!"])
  var (text, pages) = store(mail, chain, 2)
  for start in 0..=9 {
    for end in start..=9 {
      expect read_all(text, edit pages, start, end)[..] == mail.text[start..end]
    }
  }

  expect read_all(text, edit pages, 0, 10) fails Unreadable.damaged
}

test "a chain that's deeper than the archive says is refused" {
  var (text, pages) = store(mail_of(["ab-ab-ab!"]), chain, 1)
  expect read_all(text, edit pages, 0, 9) fails Unreadable.damaged
}

test "a scan finds a phrase once at each offset, across the edge of a chunk" {
  (text, pages) = store(mail_of(["-".repeat(scan_size - 3) + "aaaaaa-"]), [], 0)
  expect text.scan_fresh(pages, "aaa") == [scan_size - 3, scan_size - 2, scan_size - 1, scan_size]
}
