import ./parser_model
import ./samples { club_mail, mail_of, noise, tangled_mail }

const line = "the tape drive eats every third backup\n"

// Parses all of the mail at once.
fn parse(mail: Mail, max_depth: Depth) -> Chains {
  var parser = Parser.new(mail, max_depth)
  parser.parse_past(mail, mail.text.size)
  parser.into_chains()
}

fn find_references(mail: Mail, max_depth: Depth) -> List<Reference> {
  parse(mail, max_depth).references
}

test "the references are sound, and stay within messages" (seed: u16, depth: u8) {
  mail = tangled_mail(seed)
  max_depth = depth % 5
  chains = parse(mail, max_depth)
  expect pieces.are_sound(mail.text, chains.references, chains.evidence(), max_depth)
  for reference in chains.references {
    expect reference.size >= min_reference_size
    expect not mail.bounds.any(bound => reference.start < bound < reference.end())
    expect not mail.bounds.any(bound => reference.source < bound < reference.source_end())
  }
}

fn expect_model_references(mail: Mail, max_depth: Depth, part_size: Size) {
  var parser = Parser.new(mail, max_depth, part_size)
  parser.parse_past(mail, mail.text.size)
  expect parser.into_chains().references == parser_model.find_references(mail, max_depth)
}

test "the references are the model's, in rounds of any size" (seed: u16, depth: u8, size: u8) {
  expect_model_references(tangled_mail(seed), depth % 5, 1 + size / 4)
}

test "they are in a club's mail too, as the tables grow" {
  expect_model_references(club_mail(60), each(Depth(1), 3, 16), each(50, 700))
}

test "a quotation of a quotation refers to the quotation" {
  expect find_references(mail_of([line, "> {line}", "> > {line}"]), 8)
    == [Reference { start: 41, source: 0, size: 39 }, Reference { start: 82, source: 39, size: 41 }]
}

test "at the depth limit, a shallower source is used" {
  expect find_references(mail_of([line, "> {line}", "> > {line}"]), 1)
    == [Reference { start: 41, source: 0, size: 39 }, Reference { start: 84, source: 0, size: 39 }]
}

test "text is stored afresh if its only source is too deep" {
  // The third message is 30 bytes of the second: 15 from the end of one reference, and 15 from the
  // start of the next. Neither half is long enough to refer to the first message.
  (first, second) = (noise(40, 1), noise(40, 2))
  var mail = Mail.new()
  mail.add_message(concat([second, "-", first]))
  mail.add_message(concat([first, second]))
  mail.add_message(concat([first[25..], second[..15]]))
  expect find_references(mail, 2).last()?.start == 161
  expect find_references(mail, 1).last()?.start == 121
  expect find_references(mail, 0) == []
}

test "a repeated message costs one reference, however long it is" {
  message = noise(20_000, 3)
  var mail = Mail.new()
  for _ in 0..10 { mail.add_message(message) }
  expect find_references(mail, 1)
    == List.filled_by(9, i => Reference { start: (i + 1) * 20_000, source: 0, size: 20_000 })
}

test "a reference that strays into the next line gives it back" {
  other = "the printer is on fire again, send help\n"
  mail = mail_of([other, "{line}the end\n", "{line}{other}"])
  expect find_references(mail, 8) == [
    Reference { start: 87, source: 40, size: 39 },
    Reference { start: 126, source: 0, size: 40 },
  ]
}

test "a run of one byte doubles with each reference" {
  expect find_references(mail_of(["=".repeat(100_000)]), 255).size <= 14
}
