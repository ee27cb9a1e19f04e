import ./builder { Division }
import ./loose_model { rewrapped_mail }
import ./mail { Mail }
import ./parser_model
import ./samples {
  archive_of, club_mail, mail_of, noise, phrases_from, positions_of, tangled_mail, tiny_division,
}

fn expect_model_answers(
  mail: Mail,
  max_depth: u8,
  phrases: [List<u8>],
  ignores_case: Bool = false,
) {
  (division, pages_per_part) = each((Division {}, 1000), (tiny_division, 1))
  archive = archive_of(mail, max_depth, division)
  references = parser_model.find_references(mail, max_depth)
  text = if ignores_case { mail.text.lower_ascii() } else { mail.text }
  for phrase in phrases {
    plan = if ignores_case { Plan.in_any_case(archive, phrase) } else { Plan.new(archive, phrase) }
    var found = List<Size>(), readers = Readers.new(archive, plan)
    for first in 0..plan.page_count by pages_per_part {
      end = min(first + pages_per_part, plan.page_count)
      plan.each_original(archive, edit readers, phrase, first, end, (_, original) => {
        expect mail.message_at(original.at) == original.place.message
        expect mail.bounds[original.place.message] + original.place.offset == original.at
        found.push(original.at)
      })
    }

    expect found == positions_of(text, phrase).filter(start => {
      start + phrase.size <= mail.message_around(start).1
        and not references.any(r => r.start <= start and start + phrase.size <= r.start + r.size)
    })
  }
}

test "each occurrence that's not inside a reference is found once" (seed: u16, depth: u8) {
  mail = tangled_mail(seed)
  expect_model_answers(mail, depth % 5, phrases_from(mail.text, seed))
}

test "so it is if capitals are ignored" (seed: u16, depth: u8) {
  mail = rewrapped_mail(seed)
  phrases = phrases_from(mail.text.lower_ascii(), seed)
  expect_model_answers(mail, depth % 5, phrases, ignores_case: true)
}

test "so it is for each way to write a word in capitals, wherever a joint splits it" {
  (opening, split) = ("Bad news from the machine room: ", each(1..10))
  var mail = Mail.new()
  for capitals in 0..1024 by 7 {
    word = List.filled_by(10, k => "tapedrives"[k] - 32 * u8((capitals >> k) & 1))
    mail.add_message(concat([noise(24, u64(capitals)), opening, word[..split]]))
    mail.add_message(concat([noise(24, u64(capitals)), opening, word]))
  }

  expect_model_answers(mail, 1, [copy "tapedrives".bytes], ignores_case: true)
}

test "so it is in a club's mail, on many pages" {
  mail = club_mail(30)
  expect_model_answers(mail, each(0, 16), phrases_from(mail.text, each(1, 2)))
}

test "a phrase may cross from one page to the next, or be longer than a page" {
  var mail = Mail.new()
  mail.add_message(noise(4000, 1))
  phrases = List.filled_by(12, k => copy mail.text[992 + k..][..9]) + [copy mail.text[900..3100]]
  expect_model_answers(mail, 1, phrases)
}

test "a run of one byte has an occurrence at every position" {
  phrases = [1, 4, 70, 1100].map(size => copy "a".repeat(size).bytes)
  expect_model_answers(mail_of(["a".repeat(2100)]), each(0, 1, 9), phrases)
}

test "the parts have each page once" {
  (page_count, pages) = (each(0, 1, 13, 5000, 99_999), each(none, some(List<Size>())))
  var next = 0
  for (first, end) in Plan { pages, joints: [], page_count }.parts() {
    expect first == next and first < end
    next = end
  }

  expect next == page_count
}
