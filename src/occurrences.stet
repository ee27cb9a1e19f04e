// The occurrences of a loose phrase. They're found by reading the text itself, so their places
// don't depend on how it's stored. Only then are the references asked which one copies which.
import ./copies { Place }
import ./matches { matches_in }
import ./originals { Span }
import ./stored_text { TextReader }
import ./unreadable { Unreadable }
import ./words { LoosePhrase, Words }

const usual_read_size = 1 << 24
const chunk_size = 1 << 14  // The words of this many bytes stay in a core's cache.
const gap_allowance = 16    // A phrase usually takes up to this many more bytes in the mail.

// Its second and further words start at the `word_starts` from `first_start` on.
pub type Occurrence { pub readonly at: Size, pub readonly place: Place, first_start: Size }

// Occurrences that overlap share the starts of their words.
pub type Occurrences { pub readonly list: List<Occurrence> = [], word_starts: List<Size> = [] }

pub fn Occurrences.new() -> Occurrences { Occurrences {} }

// Returns where in the text an occurrence has one of the phrase's words.
pub fn Occurrences.word_start(self, occurrence: Occurrence, word: Size) -> Size {
  if word == 0 { occurrence.at } else { @word_starts[occurrence.first_start + word - 1] }
}

// Adds occurrences that all start after these.
pub fn Occurrences.append(edit self, later: Occurrences) {
  for occurrence in later.list {
    @list.push(Occurrence { ..occurrence, first_start: @word_starts.size + occurrence.first_start })
  }

  @word_starts.extend(later.word_starts)
}

// Adds, in order, those that start in a span which comes after any others.
pub fn Occurrences.search(
  edit self,
  edit text: TextReader,
  phrase: LoosePhrase,
  span: Span,
  max_read_size: Size = usual_read_size,
) {
  var words = Words.new(), at = span.start
  while at < text.size() and (words.positions.first() else at) < span.end {
    // Past the span, each read is as long as those before it, since a gap may be of any length.
    size = min((span.end - at).abs() + phrase.text.size + gap_allowance, max_read_size)
    for chunk in text.bytes(at, min(at + size, text.size())).chunks(chunk_size) {
      words.add(chunk, at)
      at += chunk.size
      for start in matches_in(words.text, phrase.text) {
        if words.positions[start] >= span.end { return }
        @add(edit text, phrase, words.positions[start..start + phrase.text.size])
      }

      words.keep_last(phrase.text.size - 1)
    }
  }
}

// Adds a match whose bytes are at these positions, unless it runs from one message into another.
fn Occurrences.add(edit self, edit text: TextReader, phrase: LoosePhrase, positions: [Size]) {
  (at, last) = (positions[0], positions[positions.size - 1])
  step = text.step_at(at)
  if last >= step.end() and text.step_at(last).message != step.message { return }
  previous = @word_starts.last_items(phrase.words.size - 1)
  shared = previous.size - previous.partition_point(start => start <= at)
  first_start = @word_starts.size - shared
  for word in phrase.words[1 + shared..] { @word_starts.push(positions[word.start]) }
  place = Place { message: step.message, offset: at - step.message_start }
  @list.push(Occurrence { at, place, first_start })
}

// Returns the earlier occurrence that one is a repeat of, going by the first byte of its words
// that's a direct copy of the same byte of another.
pub fn Occurrences.parent_of(
  self,
  edit text: TextReader,
  phrase: LoosePhrase,
  index: Size,
) -> Size? {
  // Parents lead back to an original, so no occurrence is left out of the trees.
  claim if succeeds and result is some(parent) { parent < index }

  var step = text.step_at(@list[index].at)
  for i, word in phrase.words {
    // A word has no gaps, so all its bytes that are in one reference lead to the same place.
    start = @word_start(@list[index], i)
    var at = start
    while at < start + word.size {
      if at >= step.end() { step = text.step_at(at) }
      if step.size > 0
          and step.middle() < start + word.size
          and @find_earlier(index, i, start - step.distance) is some(parent) {
        return parent
      }

      at = Size.of(step.end()) else fail Unreadable.damaged
    }
  }

  none
}

// Returns the occurrence before the one at `index` that has this word of the phrase at `start`.
fn Occurrences.find_earlier(self, index: Size, word: Size, start: Int) -> Size? {
  found = @list[..index].partition_point(other => @word_start(other, word) < start)
  if found < index and @word_start(@list[found], word) == start { found } else { none }
}
