import ./builder { Division }
import ./loose_model { loose_phrases_from, rewrapped_mail }
import ./mail { Mail }
import ./occurrences { Occurrences }
import ./samples { archive_of, club_mail, mail_of, positions_of, tiny_division }

fn all_places(archive: Archive, key: Keyword, pages_per_part: Size, limit: Size) -> List<Size> {
  plan = Plan.in_any_case(archive, key.word)
  var places = List<Size>()
  for first in 0..plan.page_count by pages_per_part {
    end = min(first + pages_per_part, plan.page_count)
    places.append(key.places(archive, plan, first, end, limit))
  }

  places.sorted()
}

// Searches as the command does if the word is rare, however common it is.
pub fn found_by_keyword(
  archive: Archive,
  phrase: LoosePhrase,
  pages_per_part: Size,
  part_size: Size,
) -> Occurrences {
  key = Keyword.of(phrase)
  places = all_places(archive, key, pages_per_part, 1 << 20)
  var text = archive.text_reader(16), found = Occurrences.new()
  for start in 0..text.size() by part_size {
    for span in key.spans(edit text, places, Span { start, end: start + part_size }) {
      found.search(edit text, phrase, span)
    }
  }

  found
}

fn expect_model_places(mail: Mail, max_depth: u8, phrases: [List<u8>]) {
  (division, pages_per_part, part_size) = each((Division {}, 1000, 1 << 20), (tiny_division, 1, 50))
  archive = archive_of(mail, max_depth, division)
  for bytes in phrases {
    phrase = LoosePhrase.of(bytes) else panic("it has a word")
    key = Keyword.of(phrase)
    expect all_places(archive, key, pages_per_part, mail.text.size)
      == positions_of(mail.text.lower_ascii(), key.word)
        .filter(at => at + key.word.size <= mail.message_around(at).1)
    expect found_by_keyword(archive, phrase, pages_per_part, part_size).list.map(one => one.at)
      == loose_model.matches_in(mail, bytes).map(one => one.bytes[0])
  }
}

test "each occurrence is found once from its longest word, at any depth" (seed: u16, depth: u8) {
  mail = rewrapped_mail(seed)
  expect_model_places(mail, depth % 5, loose_phrases_from(mail, seed))
}

test "so it is in a club's mail, on many pages" {
  mail = club_mail(30)
  expect_model_places(mail, each(0, 2, 16), loose_phrases_from(mail, each(1, 2)))
}

test "so it is if a long gap or a word of marks comes before the longest" {
  gap = "\n>".repeat(3000)
  mail = mail_of(["a{gap}b >>> |{gap}drive", "a b\n>>> | drive", "A{gap}B >>> | DRIVE{gap}x"])
  phrases = ["a b >>> | drive", "b >>>", "drive x"]
  expect_model_places(mail, each(0, 9), phrases.map(phrase => copy phrase.bytes))
}

test "only a little is read around a rare word, and a common one is given up" {
  archive = archive_of(mail_of(["{"-".repeat(500)} the old\n> tape drive, ".repeat(9)]), 3)
  key = Keyword.of(LoosePhrase.of("old tape drive") else panic("it has words"))
  var text = archive.text_reader(16)
  spans = key.spans(edit text, all_places(archive, key, 9, 9), Span { start: 0, end: text.size() })
  expect spans.map(span => text.bytes(span.start, span.end).utf8_lossy())
    == List.filled(9, "old\n> tape d")
  expect all_places(archive, key, 9, 8) fails TooCommon {}
}
