import /src/mail { Mail }
import ./writer { archive_of, file_of, seal }
import /src/pieces { Reference }
import /src/parser_model
import /src/samples { mail_of, noise, phrases_from, positions_of, tangled_mail, thread }

fn Archive.forest(edit self, phrase: Phrase) -> List<Occurrence> {
  @originals(phrase).flat_map(original => @tree(phrase, original))
}

// What the spec asks for: a look at every position of every message.
fn model_search(mail: Mail, phrase: [u8]) -> List<Size> {
  var found = List<Size>()
  for i in 0..mail.message_count() {
    for at in positions_of(mail.text[mail.bounds[i]..mail.bounds[i + 1]], phrase) {
      found.push(mail.bounds[i] + at)
    }
  }

  found
}

test "every occurrence is reported exactly once, and nothing else is" (seed: u16, depth: u8) {
  mail = tangled_mail(seed)
  var archive = archive_of(mail, depth % 5)
  for phrase in phrases_from(mail.text, seed) {
    forest = archive.forest(phrase)
    expect forest.map(node => node.at).sorted() == model_search(mail, phrase)
    expect forest.first()?.at == model_search(mail, phrase).first()
    expect forest.all(node => node.depth <= depth % 5)
  }
}

// Returns the position that the stretch at `at` is stored as a copy of.
fn source_of(references: [Reference], at: Size, size: Size) -> Size? {
  reference = try references.first_where(r => r.start <= at and at + size <= r.start + r.size)
  reference.source + at - reference.start
}

test "each repeat is under the occurrence that it's stored as a copy of" (seed: u16, depth: u8) {
  mail = tangled_mail(seed)
  references = parser_model.find_references(mail, depth % 5)
  var archive = archive_of(mail, depth % 5)
  for phrase in phrases_from(mail.text, seed) {
    var path = List<Size>()
    for node in archive.forest(phrase) {
      expect node.depth <= path.size
      path.truncate(node.depth)
      expect path.last() == source_of(references, node.at, phrase.size)
      path.push(node.at)
    }
  }
}

test "a phrase that runs from one message into the next isn't found" {
  (first, second) = ("this is where the first message ends", "and this is where the second begins")
  var archive = archive_of(mail_of([first, "", second, first + second]), 9)
  expect archive.forest(copy "endsand".bytes).map(node => node.at) == [103]
  expect archive.forest(copy (first + second).bytes).map(node => node.at) == [71]
}

test "a thread in which each reply quotes all of the last one stops at the chosen depth" {
  max_depth = each(Depth(0), 1, 3, 20)
  var mail = Mail.new(), message = "the tape drive eats every third backup\n"
  for _ in 0..7 {
    mail.add_message(message)
    message = "> {message}"
  }

  var archive = archive_of(mail, max_depth)
  forest = archive.forest(copy "tape drive".bytes)
  expect forest.size == 7
  expect forest.map(node => node.depth).max() == min(max_depth, 6)
}

test "the archive grows with the fresh text, and hardly at all with its repeats" {
  var mail = Mail.new()
  mail.add_message(noise(10_000, 1))
  once = file_of(mail, 4).size
  for _ in 0..20 { mail.add_message(noise(10_000, 1)) }
  expect once < 15_000
  expect file_of(mail, 4).size - once < 20 * 20 + 1000
}

// Checksums catch accidents. This is for a file that someone has altered and sealed again.
test "a forged archive can't cause a panic" (position: u16, byte: u8) {
  var file = file_of(mail_of(thread.map(message => message[..]).repeat(2)), 3)
  expect file.size < 4096
  file.truncate(file.size - 4)
  file[position % file.size] = byte
  seal(edit file)
  use_all_of(file) catch Unreadable(_) {}
}

fn use_all_of(take file: List<u8>) {
  var archive = Archive.open(Pages.in_memory(file))
  for phrase in ["e", "tape drive", "Subject: Re: Backups\n\n> Bad"] {
    for node in archive.forest(copy phrase.bytes) { _ = archive.message_at(node.at) }
  }

  for index in 0..archive.text.message_count() {
    message = archive.message(index)
    _ = archive.read(message.start, message.end)
  }
}
