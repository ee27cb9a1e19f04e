// Whole searches, against the rules in NOTES.md. The model uses no index and no reader's search.
import ./archive { Archive, Phrase }
import ./builder { Division }
import ./mail { Mail }
import ./report { Split, Totals, search_in_parts }
import ./samples {
  archive_of, busy_mail, club_mail, mail_of, noise, phrases_from, positions_of, tangled_mail,
  tiny_division,
}

// An occurrence, and the position of the one that it's stored as a copy of.
pub data Occurrence { at: Size, name: Text, source: Size? }

// Looks at every position of every message, and asks the stored text how that place is kept.
fn occurrences_in(mail: Mail, archive: Archive, phrase: Phrase) -> List<Occurrence> {
  var found = List<Occurrence>(), text = archive.text_reader(16)
  for message in 0..mail.message_count() {
    start = mail.bounds[message]
    for offset in positions_of(mail.text[start..mail.bounds[message + 1]], phrase) {
      at = start + offset
      step = text.step_at(at)
      is_copy = step.middle() <= at and at + phrase.size <= step.end()
      found.push(Occurrence {
        at,
        name: "message {message + 1}, byte {offset}",
        source: if is_copy { at - step.distance } else { none },
      })
    }
  }

  found
}

fn add_branches(
  edit lines: List<Text>,
  repeats: Map<Size, List<Occurrence>>,
  at: Size,
  margin: Str,
) {
  siblings = repeats.get(at) else return
  for i, repeat in siblings {
    (branch, below) = if i == siblings.size - 1 { ("└─ ", "   ") } else { ("├─ ", "│  ") }
    lines.push("{margin}{branch}{repeat.name}")
    add_branches(edit lines, repeats, repeat.at, "{margin}{below}")
  }
}

pub fn expected_lines(occurrences: [Occurrence]) -> List<Text> {
  var lines = List<Text>(), repeats = Map<Size, List<Occurrence>>()
  for occurrence in occurrences {
    if occurrence.source is some(source) { repeats.get_or_insert(source, []).push(occurrence) }
  }

  for original in occurrences.filter(occurrence => occurrence.source is none) {
    lines.push(original.name)
    add_branches(edit lines, repeats, original.at, "")
  }

  lines
}

// Returns the lines that name a place, without their labels.
fn places_drawn(
  archive: Archive,
  phrase: Phrase,
  draws: Bool,
  split: Split,
) -> (List<Text>, Totals) {
  (trees, totals) = search_in_parts(archive, phrase, draws, split)
  lines = trees.utf8_lossy()
    .lines()
    .filter(line => line.contains(", byte "))
    .map(line => copy line.cut_text(" · ").0)
  (lines, totals)
}

pub fn expect_rules_hold(mail: Mail, archive: Archive, max_depth: Depth, phrases: [List<u8>]) {
  for phrase in phrases {
    occurrences = occurrences_in(mail, archive, phrase)
    expected = expected_lines(occurrences)
    totals = Totals {
      originals: occurrences.count(occurrence => occurrence.source is none),
      occurrences: occurrences.size,
    }

    // No occurrence hangs under a place that isn't one, or deeper than was asked for.
    expect expected.size == occurrences.size
    expect expected.all(line => line.cut('m').0.char_count() <= 3 * Int(max_depth))
    for split in [Split.whole, :for_cores] {
      expect places_drawn(archive, phrase, true, split) == (expected, totals)
    }

    expect places_drawn(archive, phrase, false, :for_cores) == ([], totals)
  }
}

fn expect_trees(mail: Mail, max_depth: Depth, phrases: [List<u8>]) {
  archive = archive_of(mail, max_depth, each(Division {}, tiny_division))
  expect_rules_hold(mail, archive, max_depth, phrases)
}

fn phrases_of(texts: [Str]) -> List<List<u8>> { texts.map(text => copy text.bytes) }

test "each occurrence is drawn once, in order, under the one that it copies" (
  seed: u16,
  depth: u8,
) {
  mail = tangled_mail(seed)
  expect_trees(mail, depth % 5, phrases_from(mail.text, seed))
}

test "so it is where trees reach across hundreds of messages" (seed: u16, depth: u8) {
  mail = busy_mail(seed)
  expect_trees(
    mail,
    depth % 7,
    phrases_of(["tape", "n\n>"]) + phrases_from(mail.text, seed)[7..9].list(),
  )
}

test "so it is in a club's mail" {
  expect_trees(club_mail(30), each(1, 16), phrases_of(["é", "Ann", "keeps the", "\n> > the"]))
}

test "so it is for a line that every message repeats" {
  line = "the tape drive eats every third backup\n"
  expect_trees(mail_of(List.filled(each(17, 18, 300), line[..])), 1, phrases_of(["tape"]))
}

test "a phrase that runs from one message into the next isn't found, even if it's quoted whole" {
  (first, second) = ("this is where the first message ends", "and this is where the second begins")
  mail = mail_of([first, "", second, first + second, first, second])
  expect_trees(mail, 9, phrases_of(["sa", "endsand", first + second]))
  expect places_drawn(archive_of(mail, 9), copy "endsand".bytes, true, :whole).0
    == ["message 4, byte 32"]
}

test "an original that runs into a reference is found wherever the edge of a part falls" {
  line = "the tape drive eats every third backup\n"
  var mail = mail_of([line])
  mail.add_message(concat([noise(each(935..965), 1), "so ", line, "!"]))
  expect_trees(mail, 2, phrases_of([" the", "so the", "\n!"]))
}

test "a long stretch of joints is searched in chunks, which lose nothing between them" {
  // Each occurrence is longer than a page's text, so they all cross a joint.
  (size, phrase_size) = (135_000, 1001)
  archive = archive_of(mail_of(["a".repeat(size)]), 0)
  count = size - phrase_size + 1
  expect places_drawn(archive, List.filled(phrase_size, 'a'), false, :whole).1
    == Totals { originals: count, occurrences: count }
}

test "a tree that's deeper than the archive says is refused" {
  line = "the tape drive eats every third backup\n"
  archive = archive_of(mail_of([line, "> {line}", "> > {line}"]), 2)
  var copies = archive.copy_reader(), forest = Forest.new(4, 1, true)
  forest.add_original(edit copies, Place { message: 0, offset: 4 }, (_, _) => {})
  expect forest.finish(edit copies) fails Unreadable.damaged
}
