// Spares a loose search from reading most of the text.
//
// The indexes can't see across a gap, but each occurrence has all of the phrase's longest word, in
// some case. That's found as a plain phrase is, and only the text around it needs to be read.
import ./archive { Archive, Phrase }
import ./copies { Place }
import ./matches { is_rising }
import ./originals { Plan, Readers, Span, are_apart }
import ./stored_text { TextReader }
import ./unreadable { Unreadable }
import ./words { LoosePhrase, is_solid }

// Looking around one place takes about as long as reading this many bytes in a row.
const bytes_per_place = 2000

const gap_allowance = 8  // What's before the word usually takes up to this many more bytes.
const max_read_size = 1 << 20

// `before` is what the phrase has before the word.
pub type Keyword { pub readonly word: Phrase, before: List<u8> }

pub fn Keyword.of(phrase: LoosePhrase) -> Keyword {
  longest = phrase.words.max_by(word => word.size) else panic("a phrase has a word")
  Keyword {
    word: copy phrase.text[longest.start..longest.start + longest.size],
    before: copy phrase.text[..longest.start],
  }
}

// With more places than this, it's quicker to read all the text.
pub fn max_places(archive: Archive) -> Size { archive.contents.text.size / bytes_per_place }

pub data TooCommon {}

// Returns where the word's originals on the text pages from `first` up to `end` are, and all their
// copies, in no order. It gives up if there are more than `limit`.
pub fn Keyword.places(
  self,
  archive: Archive,
  plan: Plan,
  first: Size,
  end: Size,
  limit: Size,
) -> List<Size> {
  var readers = Readers.new(archive, plan), places = List<Size>()
  var waiting = List<(Place, Size)>(), repeats = List<Place>()
  plan.each_original(archive, edit readers, @word, first, end, (edit part, original) => {
    waiting.push((original.place, 0))
    while waiting.pop() is some((place, depth)) {
      if places.size == limit { fail TooCommon {} }
      record = part.copies.record(place.message)
      if depth > archive.contents.text.max_depth or place.offset + @word.size > record.size {
        fail Unreadable.damaged
      }

      places.push(Size.of(record.start + place.offset) else fail Unreadable.damaged)
      part.copies.find(record, place.offset, place.offset + @word.size, edit repeats)
      for repeat in reverse repeats { waiting.push((repeat, depth + 1)) }
    }
  })

  places
}

// Given all the word's places in order, returns the spans to search for those in one part of the
// text. The spans of all the parts are in order and apart, and each occurrence starts in one.
pub fn Keyword.spans(self, edit text: TextReader, places: [Size], part: Span) -> List<Span> {
  // No text is in two spans, even of different parts, so no occurrence is found twice.
  claim if succeeds and is_rising(places) {
    are_apart(result) and every span in result {
      lies_between(
        span,
        places,
        places.partition_point(at => at < part.start),
        places.partition_point(at => at < part.end),
      )
    }
  }

  first = places.partition_point(at => at < part.start)
  var spans = List<Span>()
  for i in first..places.partition_point(at => at < part.end) {
    invariant if is_rising(places) {
      are_apart(spans) and every span in spans { lies_between(span, places, first, i) }
    }

    // An occurrence that starts by the place before this one is in an earlier span.
    start = @earliest_start(edit text, if i == 0 { 0 } else { places[i - 1] + 1 }, places[i])
    if edit spans.last() is some(last) and last.end == start {
      last.end = places[i] + 1
    } else {
      spans.push(Span { start, end: places[i] + 1 })
    }
  }

  spans
}

// A span is after the places before `first`, and doesn't go past the last one before `end`.
spec fn lies_between(span: Span, places: [Size], first: Int, end: Int) -> Bool {
  0 <= first < end <= places.size
    and (first == 0 or places[first - 1] < span.start)
    and span.start < span.end <= places[end - 1] + 1
}

// Goes back from `at`, but not past `floor`, over as many solid bytes as the phrase has before the
// word. An occurrence has no others, and starts with one, so it can't start further back.
fn Keyword.earliest_start(self, edit text: TextReader, floor: Size, at: Size) -> Size {
  claim if succeeds { min(floor, at) <= result <= at }

  var start = at, missing = @before.count(byte => is_solid(byte))
  while missing > 0 and start > floor {
    size = min(at - start + @before.size + gap_allowance, max_read_size)
    for byte in reverse text.bytes(max(start - size, floor), start) {
      start -= 1
      missing -= Int(is_solid(byte))
      if missing == 0 { break }
    }
  }

  start
}
