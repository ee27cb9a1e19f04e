import ./writer { first_column, pages_of, write_seams, write_text }
import /src/mail { Mail }
import /src/parser_model
import /src/samples { mail_of, phrases_from, positions_of, tangled_mail }
import ./stored_text

fn expect_model_answers(mail: Mail, max_depth: u8, phrases: [List<u8>]) {
  references = parser_model.find_references(mail, max_depth)
  var at = first_column
  var pages = pages_of((edit out) => {
    write_text(edit out, mail, references, max_depth)
    _ = write_seams(edit out, mail.text, references)
  })

  text = StoredText.open(edit pages, edit at)
  seams = Seams.open(edit pages, edit at)
  for phrase in phrases {
    expected = positions_of(mail.text, phrase).filter(start => {
      not references.any(r => r.start <= start and start + phrase.size <= r.start + r.size)
    })

    expect seams.find(edit pages, text, phrase) == expected
  }
}

test "each occurrence that's not inside a reference is found once" (seed: u16, depth: u8) {
  mail = tangled_mail(seed)
  expect_model_answers(mail, depth % 5, phrases_from(mail.text, seed))
}

test "a common head with a rare tail is found by its tail" {
  // The seams before "cd" and "ce" are both candidates, but only one of them follows "ab".
  mail = mail_of(["......ab".repeat(3 * rows_per_check) + "cd....xbcd....abce"])
  expect_model_answers(mail, 0, [copy "abcd".bytes, copy "...abcd...".bytes, copy "bc".bytes])
}

test "keys sort as their bytes do" (a: List<u8>, b: List<u8>, shared: u8) {
  (first, second) = ([u8(0)].repeat(shared % 16) + a, [u8(0)].repeat(shared % 16) + b)
  expect (tail_key(first) < tail_key(second))
    == first.first_items(key_size).less(second.first_items(key_size))
  expect head_key(first) == tail_key(first.reversed())
}
