import random
import ./samples { mail_of, sealed_pages }

fn store_copies(mail: Mail, references: [Reference]) -> (Pages, Copies) {
  batches = build(mail, references)
  records = batches.flat_map(batch => batch.records)
  copies = Copies { message_count: mail.message_count(), records: 0, directory: records.size }
  (sealed_pages(records + directory_of(batches) + List.filled(max_header_size, 0)), copies)
}

test "the table finds the same copies as a look at every reference" {
  // These counts are on both sides of each new level of the tree.
  count = each(0, 1, 16, 17, 256, 257)
  var rng = random.new(u64(count)), mail = mail_of(["before", "x".repeat(100 + count)])
  for _ in 0..count { mail.add_message("x".repeat(25)) }
  references = List.filled_by(count, i => {
    Reference {
      start: mail.bounds[i + 2] + i % 5,
      source: 6 + rng.below(80 + i),
      size: 1 + rng.below(20),
    }
  })

  (pages, copies) = store_copies(mail, references)
  var reader = CopyReader.new(pages, copies)
  record = reader.record(1)
  expect record.start == 6 and record.size == 100 + count
  for start in 0..100 + count {
    end = start + 1 + rng.below(12)
    var found = List<Place>()
    reader.find(record, start, end, edit found)
    expect found.map(place => mail.bounds[place.message] + place.offset)
      == references
        .filter(r => r.source <= 6 + start and 6 + end <= r.source + r.size)
        .map(r => r.start + 6 + start - r.source)
  }
}

test "each message has its own label, in each batch" {
  var mail = Mail.new()
  for i in 0..messages_per_batch + 2 { mail.add_message("From: {i}\nSubject: \u{7}\n") }
  (pages, copies) = store_copies(mail, [])
  var reader = CopyReader.new(pages, copies), shown = Buffer.new()
  for i in [0, messages_per_batch - 1, messages_per_batch + 1] {
    reader.add_label(reader.record(i), i > 0, edit shown)
  }

  expect shown.contents().utf8() == " · 0 · 1023 · \u{fffd} · 1025 · \u{fffd}"
  expect reader.record(mail.message_count()) fails Unreadable.damaged
}

test "the longest label fits" {
  field = "\u{7}".repeat(200)
  var label = Buffer.new()
  expect labels.write(edit label, "Date: {field}\nFrom: {field}") == labels.max_size
}
