import ./buffer { Buffer }
import ./forest { expected_lines }
import ./keyword { found_by_keyword }
import ./labels { add_printable }
import ./loose_model { loose_phrases_from, rewrapped_mail }
import ./mail { Mail }
import ./samples { archive_of, noise }

pub fn loose_output_of(archive: Archive, words: [u8]) -> Text {
  phrase = LoosePhrase.of(words) else panic("it has a word")
  found = found_by_keyword(archive, phrase, 1000, archive.contents.text.size + 1)
  var text = archive.text_reader(16), out = Buffer.new()
  parents = List.filled_by(found.list.size, index => found.parent_of(edit text, phrase, index))
  trees_of(archive, phrase, found, parents).draw(edit out, _ => {})
  out.contents().utf8_lossy()
}

fn expect_model_trees(mail: Mail, max_depth: u8, phrases: [List<u8>]) {
  archive = archive_of(mail, max_depth)
  for phrase in phrases {
    matches = loose_model.matches_in(mail, phrase)
    parents = loose_model.parents_of(matches, mail, max_depth)
    expected = List.filled_by(matches.size, i => {
      (message, at) = (matches[i].message, matches[i].bytes[0])
      forest.Occurrence {
        at,
        name: "message {message + 1}, byte {at - mail.bounds[message]}",
        source: parents[i].map(parent => matches[parent].bytes[0]),
      }
    })

    expect loose_output_of(archive, phrase)
        .lines()
        .filter(line => line.contains(", byte "))
        .map(line => copy line)
      == expected_lines(expected)
  }
}

test "each occurrence is drawn once, in order, under its parent" (seed: u16, depth: u8) {
  mail = rewrapped_mail(seed)
  expect_model_trees(mail, depth % 5, loose_phrases_from(mail, seed))
}

test "a loose tree may be deeper than any chain of references" {
  // Each message has two words with text of their own, and takes one of them from the one before.
  var mail = Mail.new()
  for i in 0..300 {
    (head, tail) = (noise(40, u64((i + 1) / 2)), noise(40, u64(1000 + i / 2)))
    mail.add_message(concat([head, "tape", [" ", "\t", "\n"][i % 3], "drive", tail]))
  }

  expect_model_trees(mail, 1, [copy "tape drive".bytes])
  expect loose_output_of(archive_of(mail, 1), "tape drive").contains("{"   ".repeat(298)}└─ ")
}

test "an excerpt has the mail's own words, with a space for each gap" (seed: u16) {
  mail = rewrapped_mail(seed)
  archive = archive_of(mail, 0)
  for phrase in loose_phrases_from(mail, seed) {
    excerpts = loose_output_of(archive, phrase)
      .lines()
      .filter(line => line.starts_with("   "))
      .map(line => copy line)
    for i, found in loose_model.matches_in(mail, phrase) {
      var words = List<u8>(), shown = Buffer.new()
      for k, at in found.bytes {
        if k > 0 and at > found.bytes[k - 1] + 1 { words.push(' ') }
        words.push(mail.text[at])
      }

      add_printable(edit shown, words)
      expect excerpts[i].bytes.contains(concat(["[", shown.contents(), "]"]))
    }
  }
}
