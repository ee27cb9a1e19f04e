// Mail and phrases for the other tests, and archives that are made from that mail. The first format
// has its own helpers, in format1/writer.tests.
import random
import ./archive { Archive }
import ./builder { Division }
import ./mail { Mail }
import ./pages { Pages, Sealer }

const alphabet: [u8; 7] = [0, 255, '\n', 'a', 'b', ' ', 'c']

pub fn mail_of(messages: [Str]) -> Mail {
  var mail = Mail.new()
  for message in messages { mail.add_message(message) }
  mail
}

// Makes messages that quote, repeat and cut up earlier ones. They're written with few letters, so
// that there are many repeats by chance too. Two of those are the lowest and the highest byte.
pub fn tangled_mail(seed: u16) -> Mail {
  var rng = random.new(u64(seed)), mail = Mail.new()
  letters = alphabet.first_items(1 + rng.below(alphabet.size))
  for _ in 0..rng.below(9) {
    var message = List<u8>()
    for _ in 0..rng.below(6) {
      earlier = if rng.below(4) == 0 { copy message } else { copy mail.text.last_items(300) }
      start = rng.below(earlier.size + 1)
      stretch = earlier[start..].first_items(rng.below(150))
      match rng.below(4) {
        0 => for _ in 0..rng.below(60) { message.push(letters[rng.below(letters.size)]) }
        1 => message.extend(stretch.replace("\n", "\n> "))
        else => message.extend(stretch)
      }
    }

    mail.add_message(message)
  }

  mail
}

// Threads of replies that quote line by line, with headers and signatures.
pub fn club_mail(message_count: Size) -> Mail {
  var rng = random.new(1), mail = Mail.new(), bodies = List<Text>()
  words = "the a tape drive eats every third backup printer is on fire again café".words().list()
  for number in 0..message_count {
    name = ["Ann", "Bob", "Cy"][rng.below(3)]
    var body = ""
    if number > 0 and rng.below(5) > 0 {
      quoted = bodies[number - 1 - rng.below(min(number, 3))].lines()
      for line in quoted[rng.below(2)..].first_items(12) { body.add("> {line}\n") }
    }

    for _ in 0..=rng.below(3) {
      body.add(List.filled_by(3 + rng.below(9), _ => words[rng.below(words.size)]).join(" ") + "\n")
    }

    body.add("-- \nThis is {name}, who keeps the machines running\n")
    mail.add_message(letter(name, 1 + number % 9, "Part {number / 8}", body))
    bodies.push(body)
  }

  mail
}

// Bytes with no repeats worth a reference.
pub fn noise(size: Size, seed: u64) -> List<u8> {
  var rng = random.new(seed)
  List.filled_by(size, _ => u8(rng.below(256)))
}

pub fn sealed_pages(contents: [u8]) -> Pages {
  var file = List<u8>(), sealer = Sealer.new()
  sealer.add(contents, block => file.extend(block))
  _ = sealer.finish(block => file.extend(block))
  Pages.in_memory(file)
}

pub const tiny_division = Division { batch_size: 3000, segment_pages: 2, joint_span: 2500 }

pub fn archive_file(mail: Mail, max_depth: u8, division: Division = Division {}) -> List<u8> {
  var file = List<u8>()
  built = builder.build(mail, max_depth, division, block => file.extend(block))
  expect built.file_size == file.size
  file
}

// What the third format's release wrote for `club_mail(24)`, at a depth of 16 in `tiny_division`.
pub const format3_file: [u8] = embed "../test/segments.format3"

pub fn archive_of(mail: Mail, max_depth: u8, division: Division = Division {}) -> Archive {
  Archive.open(Pages.in_memory(archive_file(mail, max_depth, division)))
}

// A short thread, as the messages of an mbox file.
pub const thread: List<Text> = [
  letter("Ann", 4, "Backups", "Bad news: the tape drive eats every third backup.\n"),
  letter(
    "Bob",
    5,
    "Re: Backups",
    "> Bad news: the tape drive eats every third backup.\nWhich third?\n",
  ),
  letter("Cy", 6, "Re: Backups", "> > Bad news: the tape drive eats every third backup.\nMine.\n"),
  letter("Di", 7, "Fwd: Backups", "| Bad news: the tape drive eats every third backup.\n"),
  letter("Ed", 8, "For sale", "One tape drive, hungry.\n"),
]

fn letter(name: Str, day: Int, subject: Str, body: Str) -> Text {
  "From {name}@club Mon Mar  {day} 09:00:00 1997\nFrom: {name} <{name}@club>\n"
    + "Date: {day} Mar 1997 09:00 +0000\nSubject: {subject}\n\n{body}\n"
}

// Phrases of many lengths to look for in a text: parts of it, some of them with one byte changed.
pub fn phrases_from(text: [u8], seed: u16) -> List<List<u8>> {
  if text.is_empty() { return [copy "a".bytes, copy "a long phrase".bytes] }
  var rng = random.new(u64(seed))
  [1, 2, 3, 7, 8, 9, 16, 17, 24, 33, 70, 140].map(size => {
    var phrase = copy text[rng.below(text.size)..].first_items(size)
    if rng.below(4) == 0 {
      phrase[rng.below(phrase.size)] = alphabet[rng.below(alphabet.size)]
    }

    phrase
  })
}

// The model of a search, which looks at every position.
pub fn positions_of(text: [u8], phrase: [u8]) -> List<Size> {
  var found = List<Size>()
  for at in 0..text.size {
    if text[at..].starts_with(phrase) { found.push(at) }
  }

  found
}

// Hundreds of short messages. Each quotes lines from just before it or from long ago, so that trees
// are wide and deep, and reach over stretches of messages that have none of their branches.
pub fn busy_mail(seed: u16) -> Mail {
  var rng = random.new(u64(seed)), mail = Mail.new(), lines = List<Text>()
  words = "tape drive eats every third backup on fire again".words().list()
  rarity = 1 + rng.below(12)
  for _ in 0..130 + rng.below(300) {
    var message = ""
    while rng.below(rarity + 1) == 0 {
      line = if lines.is_empty() or rng.below(6) == 0 {
        List.filled_by(6, _ => words[rng.below(words.size)]).join(" ") + "\n"
      } else {
        choices = if rng.below(2) == 0 { lines.first_items(2) } else { lines.last_items(4) }
        ["> ", ">", ""][rng.below(3)] + choices[rng.below(choices.size)]
      }

      message.add(line)
      lines.push(line)
    }

    mail.add_message(
      if message.is_empty() { "ta" } else if rng.below(9) == 0 { "pe{message}" } else { message }
    )
  }

  mail
}
