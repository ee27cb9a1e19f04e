// Finds a phrase in bytes that have been read, for both kinds of search.

// Returns each place where a text has the phrase, in order. They may overlap.
pub fn matches_in(text: [u8], phrase: [u8]) -> List<Size> {
  require not phrase.is_empty()
  claim are_matches(result, text, phrase, 0, text.size)

  var found = List<Size>(), searched = 0
  while text[searched..].find_bytes(phrase) is some(distance) {
    invariant 0 <= searched <= text.size and are_matches(found, text, phrase, 0, searched)

    found.push(searched + distance)
    searched += distance + 1
  }

  found
}

// These are all the places from `start` up to `end` where the phrase starts, once each and in
// order.
pub spec fn are_matches(offsets: [Size], page: [u8], phrase: [u8], start: Int, end: Int) -> Bool {
  is_rising(offsets)
    and (every at in offsets { start <= at < end and appears_at(page, phrase, at) })
    and every at in start..end { not appears_at(page, phrase, at) or offsets.has(at) }
}

pub spec fn is_rising(numbers: [Size]) -> Bool {
  every i in 0..numbers.size {
    every k in 0..i { numbers[k] < numbers[i] }
  }
}
