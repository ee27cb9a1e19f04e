// The rules of a loose search, as slowly and simply as they can be put, and mail to try them on.
import random
import ./mail { Mail }
import ./parser_model
import ./samples { phrases_from }

const blanks = " \t\r\n"

fn is_quotation_mark(text: [u8], at: Size) -> Bool {
  line_so_far = text[..at].cut_last('\n').1 else text[..at]
  ">|".has(text[at]) and line_so_far.all(byte => blanks.has(byte) or ">|".has(byte))
}

// A byte of a word, or else a whole gap.
pub data Token { at: Size, byte: u8? }

// Gaps at the start are left out.
pub fn tokens_of(text: [u8]) -> List<Token> {
  var tokens = List<Token>()
  for at, byte in text {
    if not (blanks.has(byte) or is_quotation_mark(text, at)) {
      tokens.push(Token { at, byte: if byte is 'A'..='Z' { byte + 32 } else { byte } })
    } else if tokens.last()?.byte is not none {
      tokens.push(Token { at, byte: none })
    }
  }

  tokens
}

// An occurrence, as the position in the text of each byte of its words.
pub data Match { message: Size, bytes: List<Size> }

// Tries the phrase at each token of each message.
pub fn matches_in(mail: Mail, phrase: [u8]) -> List<Match> {
  var wanted = tokens_of(phrase).map(token => token.byte), found = List<Match>()
  if wanted[wanted.size - 1] is none { wanted.pop() }
  for message in 0..mail.message_count() {
    start = mail.bounds[message]
    tokens = tokens_of(mail.text[start..mail.bounds[message + 1]])
    read = tokens.map(token => token.byte)
    for first in 0..tokens.size - wanted.size + 1 {
      if read[first..first + wanted.size] != wanted[..] { continue }
      in_words = tokens[first..first + wanted.size].filter(token => token.byte is not none)
      found.push(Match { message, bytes: in_words.map(token => Size(start + token.at)) })
    }
  }

  found
}

// Returns the index of each match's parent, in an archive of this depth.
pub fn parents_of(matches: [Match], mail: Mail, max_depth: u8) -> List<Size?> {
  var sources = Map<Size, Size>(), owners = Map<(Size, Size), Size>(), parents = List<Size?>()
  for reference in parser_model.find_references(mail, max_depth) {
    for k in 0..reference.size { sources[reference.start + k] = reference.source + k }
  }

  for index, found in matches {
    leads = List.filled_by(found.bytes.size, k => k).filter_map(k => {
      some(Size(try owners.get((k, try sources.get(found.bytes[k])))))
    })

    parents.push(if leads.is_empty() { none } else { leads[0] })
    for k, at in found.bytes { owners[(k, at)] = index }
  }

  parents
}

// Parts of the mail that have a word, with half of them in capitals.
pub fn loose_phrases_from(mail: Mail, seed: u16) -> List<List<u8>> {
  phrases = phrases_from(mail.text, seed).filter(phrase => not tokens_of(phrase).is_empty())
  phrases.map(phrase => if phrase.size % 2 == 0 { phrase.upper_ascii() } else { phrase })
}

const gaps = [" ", " ", "\n", "\n> ", "\r\n>> |", " \t ", "\n\n", "\n|\n>", "\r"]
const vocabulary = ["a", "A", "ab", "aB", ">", "|a", "b>", "tape", "Tape", "É", "é", "@`[\{\u{c}"]

// Messages of few different words, which quote earlier ones whole, line by line or with new gaps.
pub fn rewrapped_mail(seed: u16) -> Mail {
  var rng = random.new(u64(seed)), mail = Mail.new()
  words = vocabulary.first_items(1 + rng.below(vocabulary.size))
  for _ in 0..rng.below(12) {
    var message = List<u8>()
    for _ in 0..rng.below(5) {
      earlier = if rng.below(5) == 0 { copy message } else { copy mail.text.last_items(400) }
      stretch = earlier[rng.below(earlier.size + 1)..].first_items(rng.below(200))
      match rng.below(5) {
        0 => message.extend(stretch)
        1 => message.extend(stretch.replace("\n", "\n> "))
        2 => for byte in stretch {
          is_changed = blanks.has(byte) and rng.below(9) == 0
          if is_changed { message.extend(gaps[rng.below(gaps.size)]) } else { message.push(byte) }
        }
        else => for _ in 0..rng.below(30) {
          message.extend(words[rng.below(words.size)])
          message.extend(gaps[rng.below(gaps.size)].repeat(if rng.below(40) == 0 { 50 } else { 1 }))
        }
      }
    }

    mail.add_message(message)
  }

  mail
}
