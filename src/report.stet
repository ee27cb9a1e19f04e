// Finds the trees of a search, and words them:
//
//   message 1, byte 121 · 4 Mar 1997 · Ann · Backups
//   │  Bad news: the [tape drive] eats every third backup.
//   ├─ message 2, byte 127 · 5 Mar 1997 · Bob
//   │  └─ message 3, byte 126 · 6 Mar 1997 · Cy
//   └─ message 4, byte 125 · 7 Mar 1997 · Di
import ./archive { Archive, Phrase }
import ./excerpts { Highlight, Stretch, add_excerpt }
import ./forest { Forest }
import ./originals { Original, Plan, Readers }

pub data Totals { originals: Size = 0, occurrences: Size = 0 }

pub fn Totals.of(forest: Forest) -> Totals {
  Totals {
    originals: forest.original_count,
    occurrences: forest.original_count + forest.repeat_count,
  }
}

pub fn Totals.add(edit self, more: Totals) {
  @originals += more.originals
  @occurrences += more.occurrences
}

pub fn Totals.line(self) -> Text {
  "{@occurrences.with_noun("occurrence")}: {@originals.with_noun("original")} and "
    + "{(@occurrences - @originals).with_noun("repeat")}\n"
}

pub fn Totals.exit_code(self) -> u8 {
  if @originals == 0 { 1 } else { 0 }
}

pub data Search { archive: read Archive, phrase: read Phrase, plan: read Plan, draws: Bool }

// Returns the trees of the originals on the text pages from `first` up to `end`.
pub fn Search.follow(self, first: Size, end: Size) -> Forest {
  claim if succeeds { result.is_complete() }

  var readers = Readers.new(@archive, @plan), highlight = Highlight.new()
  var forest = Forest.new(@phrase.size, @archive.contents.text.max_depth, @draws)
  highlight.set(@phrase)
  @plan.each_original(@archive, edit readers, @phrase, first, end, (edit part, original) => {
    invariant forest.is_in_order()

    Readers { text, copies } = edit part
    Original { at, place, nearby } = original
    forest.add_original(edit copies, place, (edit out, record) => {
      stretch = Stretch { at, size: @phrase.size, offset: place.offset, message_size: record.size }
      add_excerpt(edit out, edit text, highlight, stretch, nearby)
    })
  })

  forest.finish(edit readers.copies)
  forest
}
