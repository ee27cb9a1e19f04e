import random
import ./mail { Mail }
import ./report { search_in_parts }
import ./samples { archive_file, archive_of, club_mail, format3_file, tangled_mail, tiny_division }
import ./builder { Division }

const sealed_size = page_size + 4

// What each message's `show` and some searches give, or none where they're refused.
fn answers_from(file: [u8], message_count: Size) -> List<List<u8>?> {
  archive = Archive.open(Pages.in_memory(copy file)) catch Unreadable(_) { return [] }
  shown = List.filled_by(message_count, i => some(message_in(archive, i)) catch _ { none })
  trees = ["e", "Ann", "keeps the"].list().map(word => {
    some(search_in_parts(archive, copy word.bytes, true, :whole).0) catch _ { none }
  })

  shown + trees
}

fn message_in(archive: Archive, index: Size) -> List<u8> {
  var text = archive.text_reader(16), records = archive.copy_reader()
  record = records.record(index)
  text.bytes(record.start, record.start + record.size)
}

// The small differences, which leave most of an archive as it was, are the hardest to notice.
type Difference = letter | border | depth | extra_message

fn other_file(mail: Mail, difference: Difference, edit rng: random.Rng) -> List<u8> {
  var text = copy mail.text, bounds = copy mail.bounds, other = Mail.new()
  if difference is :letter { text[rng.below(text.size)] ^= 32 }
  if difference is :border { bounds[1 + rng.below(bounds.size - 2)] -= 1 }
  for i in 1..bounds.size { other.add_message(text[bounds[i - 1]..bounds[i]]) }
  if difference is :extra_message { other.add_message("Ann keeps the tape") }
  archive_file(other, if difference is :depth { 1 + u8(rng.below(3)) } else { 4 })
}

test "pages from two archives give the answers of just one of them, or none" (
  difference: Difference,
  seed: u16,
) {
  mail = club_mail(12)
  var rng = random.new(u64(seed))
  (first, second) = (archive_file(mail, 4), other_file(mail, difference, edit rng))
  var mixed = copy first
  for page in 0..min(first.size, second.size) / sealed_size {
    at = pages.signature.size + page * sealed_size
    if rng.below(2) == 0 {
      mixed[at..at + sealed_size].copy_from(second[at..at + sealed_size])
    }
  }

  answers = answers_from(mixed, 12)
  expect agree(answers, answers_from(first, 12)) or agree(answers, answers_from(second, 12))
}

test "nor do pages pass between two formats' archives of the same mail" {
  (current, earlier) = (archive_file(club_mail(24), 16, tiny_division), format3_file)
  var mixed = copy current, cache = Cache.new(16)
  at = pages.signature.size + sealed_size
  mixed[at..at + sealed_size].copy_from(earlier[at..at + sealed_size])
  expect cache.number(Pages.in_memory(mixed), page_size, 1) fails Unreadable.damaged
}

fn agree(answers: [List<u8>?], right: [List<u8>?]) -> Bool {
  for i, answer in answers {
    if answer is not none and answer != right[i] { return false }
  }

  true
}

fn joined(first: Mail, second: Mail) -> Mail {
  var mail = copy first
  for i in 1..second.bounds.size {
    mail.add_message(second.text[second.bounds[i - 1]..second.bounds[i]])
  }

  mail
}

test "an archive gives back its messages, ahead of any others" (
  first: u16,
  second: u16,
  depth: u8,
) {
  (stored, more) = (tangled_mail(first), tangled_mail(second))
  archive = archive_of(stored, depth % 5, each(Division {}, tiny_division))
  expect archive.mail_with(more) == joined(stored, more)
}

test "so does one of many segments, in an earlier format, whether the others are few or many" {
  more = club_mail(each(0, 1, 60))
  archive = Archive.open(Pages.in_memory(copy format3_file))
  expect archive.mail_with(more) == joined(club_mail(24), more)
}
