import ./parser_model
import ./samples { club_mail, phrases_from, positions_of, sealed_pages, tangled_mail }

fn expect_all_crossings(text: [u8], references: [Reference], phrases: [List<u8>], span: Size) {
  page_starts = [Size(text.size / 3)]
  var contents = List<u8>(), table = List<u8>(), tables = List<JointTable>(), cache = Cache.new(16)
  for start in 0..text.size by span {
    (count, _) =
      build(edit table, text, references, page_starts, start, min(start + span, text.size))
    tables.push(JointTable { start, count, address: contents.size })
    contents.extend(table)
  }

  pages = sealed_pages(contents + [0])
  all = references.flat_map(r => [r.start, Size(r.end())].list()) + page_starts.list()
  for phrase in phrases {
    found = find(pages, edit cache, tables, phrase)
    for start in positions_of(text, phrase) {
      for joint in all.filter(at => start < at < start + phrase.size) {
        expect found.any(c => c.at == joint and c.least <= joint - start <= c.most)
      }
    }
  }
}

test "every joint that an occurrence crosses is found" (seed: u16, span: u8) {
  mail = tangled_mail(seed)
  references = parser_model.find_references(mail, 3)
  expect_all_crossings(mail.text, references, phrases_from(mail.text, seed), 100 + 9 * Int(span))
}

test "so it is among quotation marks, for each length of tail" {
  mail = club_mail(25)
  references = parser_model.find_references(mail, 16)
  deepest = mail.text.find_bytes("\n> > > > ") else panic("some thread is that deep")
  phrases = List.filled_by(30, size => copy mail.text[deepest - 6..deepest + size])
  expect_all_crossings(mail.text, references, phrases, usual_span)
}
