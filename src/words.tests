import ./loose_model { rewrapped_mail, tokens_of }

fn expect_model_words(text: [u8], piece_size: Size) {
  var words = Words.new()
  for start in 0..text.size by piece_size {
    words.add(text[start..].first_items(piece_size), start)
  }

  expect words.text == tokens_of(text).map(token => token.byte else ' ')
  expect words.positions == tokens_of(text).map(token => token.at)
}

test "text is read by the rules, however it's cut into pieces" (seed: u16, piece_size: u8) {
  expect_model_words(rewrapped_mail(seed).text, 1 + Int(piece_size))
}

test "so is each byte, in a margin and after a word" {
  byte = u8(each(0..256))
  expect_model_words([byte, '>', 'a', byte, '|', '\n', byte, byte, '>'], 4)
}

fn text_of(phrase: Str) -> Text? { LoosePhrase.of(phrase)?.text.utf8_lossy() }

expect text_of("> > The old\r\n> |\n>> TAPE \t Drive\n> ") == "the old tape drive"
expect text_of("cat tape > drive |") == "cat tape > drive |"
expect text_of("a\r> É") == "a > É"
expect text_of(" > |\n>\t") is none
expect text_of("") is none

expect LoosePhrase.of(" old\n> tape ")?.words
  == [Word { start: 0, size: 3 }, Word { start: 4, size: 4 }].list()
