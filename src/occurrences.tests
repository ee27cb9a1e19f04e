import ./builder { Division }
import ./loose_model { Match, loose_phrases_from, rewrapped_mail }
import ./mail { Mail }
import ./samples { archive_of, mail_of, tiny_division }

// Searches the text in spans of one size, which are put together in threes.
fn expect_model_answers(mail: Mail, max_depth: u8, phrases: [List<u8>], span_size: Size) {
  (division, max_read_size) = each((Division {}, usual_read_size), (tiny_division, 7))
  archive = archive_of(mail, max_depth, division)
  var text = archive.text_reader(16)
  for bytes in phrases {
    phrase = LoosePhrase.of(bytes) else panic("it has a word")
    var found = Occurrences.new()
    for first in 0..mail.text.size by 3 * span_size {
      var part = Occurrences.new()
      for start in first..first + 3 * span_size by span_size {
        part.search(edit text, phrase, Span { start, end: start + span_size }, max_read_size)
      }

      found.append(part)
    }

    matches = loose_model.matches_in(mail, bytes)
    expect found.list.map(occurrence => as_match(found, phrase, occurrence)) == matches
    expect List.filled_by(matches.size, index => found.parent_of(edit text, phrase, index))
      == loose_model.parents_of(matches, mail, max_depth)
    expect found.list.all(one => mail.bounds[one.place.message] + one.place.offset == one.at)
  }
}

fn as_match(found: Occurrences, phrase: LoosePhrase, occurrence: Occurrence) -> Match {
  var bytes = List<Size>()
  for i, word in phrase.words {
    for k in 0..word.size { bytes.push(found.word_start(occurrence, i) + k) }
  }

  Match { message: occurrence.place.message, bytes }
}

test "each occurrence is found once with its parent, at any depth and wherever a span ends" (
  seed: u16,
  depth: u8,
  span_size: u8,
) {
  mail = rewrapped_mail(seed)
  expect_model_answers(mail, depth % 5, loose_phrases_from(mail, seed), 5 + Int(span_size))
}

test "a gap may be longer than a chunk, and a word may cross the edge of one" {
  gap = "\n> |\r".repeat(chunk_size / 2)
  mail = mail_of(["{"-".repeat(chunk_size - each(1, 4, 5))}Tape{gap}drive"])
  expect_model_answers(mail, 2, [copy "tape drive".bytes], each(chunk_size, 1 << 20))
}

test "none runs from one message into another, and a message begins a line" {
  mail = mail_of(["a tape\n", "drive, a ta", "", "pe drive", "> tape\n> drive"])
  expect_model_answers(mail, 2, ["tape drive", "drive> tape"].map(text => copy text.bytes), 9)
}

fn parents_in(messages: [Str], words: Str) -> List<Size?> {
  (archive, phrase) = (archive_of(mail_of(messages), 1), LoosePhrase.of(words) else panic("a word"))
  var text = archive.text_reader(16), found = Occurrences.new()
  found.search(edit text, phrase, Span { start: 0, end: text.size() })
  List.filled_by(found.list.size, index => found.parent_of(edit text, phrase, index))
}

const opening = "Bad news from the machine room: "
const ending = " eats every third backup that we give it."

test "the first byte that leads to an occurrence decides" {
  (first, second) = ("{opening}tape\ndrive", "TAPE\tDRIVE{ending}")
  expect parents_in([second, first, "{opening}tape DRIVE{ending}"], "tape drive") == [none, none, 1]

  // This "tape" is a copy too, but of one that isn't an occurrence.
  expect parents_in([second, "{opening}tape.", "{opening}tape DRIVE{ending}"], "tape drive")
    == [none, 0]
}

test "a copied gap, or a copy of another of the phrase's bytes, doesn't make a repeat" {
  gap = "\n> | > |> >> | || > > >>> | >\t> | > |"
  expect parents_in(["tape{gap}drive", "TAPE{gap}DRIVE"], "tape drive") == [none, none]

  // Each word of the second is a copy of the other word of the first.
  word = "the-old-tape-drive-in-the-machine-room"
  expect parents_in(
    ["{word.upper_ascii()}\t{word}", "{word}\n{word.upper_ascii()}"],
    "{word} {word}",
  ) == [none, none]
}
