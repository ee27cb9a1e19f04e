import random
import extra/mbox

fn messages_of(file: [u8]) -> List<Text> {
  mail = Mail.of_files(copy file, [file.size])
  List.filled_by(
    mail.message_count(),
    i => mail.text[mail.bounds[i]..mail.bounds[i + 1]].utf8_lossy(),
  )
}

const ann = "From ann@club Tue Mar  4 09:00:00 1997\nSubject: a\n\nFrom here on\n>From there\n\n"
const bob = "From bob@club Wed Mar  5 09:00:00 1997\r\nSubject: b\r\n\r\nno last newline"

test "an mbox file is cut at its separator lines, and nothing in it is changed" {
  expect messages_of(ann + ann + bob) == [ann, ann, bob]
  expect messages_of(ann) == [ann]
}

test "a bare sender isn't a separator, and any line with a time and a year is" {
  (bare, meeting) = ("From root\n\nbody\n\n", "From 10:00 to 12:00 in room 2001\n")
  expect messages_of(ann + bare) == [ann + bare]
  expect messages_of(ann + meeting) == [ann, meeting]
}

test "a message may be longer than the parts that are read" {
  long = ann + "x".repeat(usual_part_size) + "\n\n"
  expect messages_of(long + ann) == [long, ann]
}

test "any other file is one message, unless it's empty" {
  expect messages_of("Subject: a\n\n{ann}") == ["Subject: a\n\n{ann}"]
  expect messages_of("\n") == ["\n"]
  expect messages_of("") == []
  expect messages_of("\u{feff}") == ["\u{feff}"]
}

table Line  | text: Str {
  separator | "From ann@club Tue Mar  4 09:00:00 1997\n"
  bare_from | "From "
  not_from  | "From here on\n"
  skip_next | "Content-Length: 39\n\n"
  length    | "Content-Length: 5\n"
  blank     | "\n"
  old_mac   | "body\r"
  body      | "body\n"
  mark      | "\u{feff}"
}

test "the messages always make up the file" (lines: List<Line>) {
  file = lines.map(line => line.text).join("")
  messages = messages_of(file)
  expect messages.join("") == file
  expect not messages.has("")
}

// The model, which reads the file from start to end, but for a mark at its very start.
fn model_borders(file: Str) -> List<Size> {
  unmarked = file.trim_prefix(Line.mark.text)
  var reader = mbox.Reader.new(), rest = some(copy unmarked.bytes), borders = List<Size>()
  loop {
    message = reader.next(() => rest.take()) catch _ { return [] }
    if message is none or reader.offset() == unmarked.size { return borders }
    borders.push(file.size - unmarked.size + reader.offset())
  }
}

fn borders_of(file: Str, part_size: Size) -> List<Size> {
  bounds = Mail.of_files(copy file.bytes, [file.size], part_size).bounds
  bounds.filter(bound => 0 < bound < file.size)
}

test "a file is cut at the same places, in parts of any size" (lines: List<Line>, size: u8) {
  lead = Line.mark.text.repeat(each(0, 1, 2)) + each("", Line.separator.text)
  file = lead + lines.map(line => line.text).join("")
  expect borders_of(file, 1 + size / 2) == model_borders(file)
}

test "a separator inside a body of a stated length doesn't start a part" {
  file = "{Line.separator.text}{Line.skip_next.text}{Line.separator.text}\n".repeat(4)
  expect model_borders(file).size == 3
  expect borders_in(file, each(1..100)) == model_borders(file)
}

fn scraps_of(edit rng: random.Rng, scraps: [Str], most: Int) -> Text {
  List.filled_by(rng.below(most + 1), _ => scraps[rng.below(scraps.size)]).join("")
}

fn from_line(edit rng: random.Rng) -> Text {
  words = " | | 1997| 9:0|From |-|@|:|9|x|\t|\r|\u{b}|\u{c}".split('|').list()
  "From {scraps_of(edit rng, words, 6)}"
}

// Its lengths end at or near each "From ", whether or not that starts a line or is a separator.
fn odd_mbox(edit rng: random.Rng) -> Text {
  ends = ["\n", "\n", "\r\n", "\r", " ", "x"]
  var file = ""
  for _ in 0..rng.below(8) {
    file = scraps_of(edit rng, ends, 3) + file
    var header = ""
    for _ in 0..rng.below(3) {
      at = rng.below(file.size + 1)
      length = max(at + (file[at..].find_bytes("From ") else file.size - at) + 1 - rng.below(4), 0)
      name = ["Content-Length: ", "content-length:", " Content-Length: "][rng.below(3)]
      header.add("{name}{scraps_of(edit rng, ["0", "\t", "+"], 1)}{length}")
      header.add("{scraps_of(edit rng, ["\r", " ", "\r", "x"], 1)}\n")
    }

    blank = ["\n", "\n", "\r\n", ""][rng.below(4)]
    file = "{from_line(edit rng)}\n{header}{blank}{file}"
  }

  scraps_of(edit rng, ends, 1) + file + if rng.below(4) == 0 { from_line(edit rng) } else { "" }
}

test "odd separators and lengths that nearly fit are judged as an mbox reader does" (seed: u16) {
  var rng = random.new(u64(seed))
  for _ in 0..100 {
    file = odd_mbox(edit rng)
    expect borders_of(file, 1 + rng.below(200)) == model_borders(file)
  }
}
