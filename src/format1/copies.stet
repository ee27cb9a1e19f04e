// The table of references, sorted by source, which says where a stretch of text was copied to.
//
// The first column has the references' numbers in that order. Above it is a tree, in which each
// node sums up 8 of the level below by the lowest start and the highest end of their sources. Each
// level is two columns, and the lowest level comes first.
import io
import ./columns { Column }
import ./pages { Pages }
import /src/unreadable { Unreadable }
import /src/pieces { Reference }
import ./stored_text { StoredText }

pub const fanout = 8

pub type Copies { by_source: Column, levels: List<Level> }

type Level { starts: Column, ends: Column }

// Opens the columns at `at`, and moves `at` past them.
pub fn Copies.open(edit pages: Pages, edit at: Size) -> Copies {
  by_source = Column.open(edit pages, edit at)
  var levels = List<Level>(), count = by_source.count
  while count > fanout {
    count = count.ceil_div(fanout)
    level = Level {
      starts: Column.open(edit pages, edit at),
      ends: Column.open(edit pages, edit at),
    }

    if level.starts.count != count { fail Unreadable.damaged }
    levels.push(level)
  }

  Copies { by_source, levels }
}

// Returns, in order, where the text from `start` to `end` starts in each reference whose source has
// all of it. Copies of those copies aren't included.
pub fn Copies.find(
  self,
  edit pages: Pages,
  text: StoredText,
  start: Size,
  end: Size,
) -> List<Size> {
  var found = List<Size>()
  @search(edit pages, text, start, end, @levels.size, 0, edit found)
  found.sort()
  found
}

// Searches below the group of nodes that begins with `first`. At height 0, they're references.
fn Copies.search(
  self,
  edit pages: Pages,
  text: StoredText,
  start: Size,
  end: Size,
  height: Size,
  first: Size,
  edit found: List<Size>,
) fails Unreadable | io.Error {
  if height == 0 {
    for row in first..min(first + fanout, @by_source.count) {
      index = @by_source.get(edit pages, row)
      reference = text.reference(edit pages, index)
      if reference.source > start { return }
      if reference.source_end() >= end { found.push(reference.start + (start - reference.source)) }
    }

    return
  }

  level = @levels[height - 1]
  for node in first..min(first + fanout, level.starts.count) {
    if level.ends.get(edit pages, node) < end { continue }
    if level.starts.get(edit pages, node) > start { return }
    @search(edit pages, text, start, end, height - 1, node * fanout, edit found)
  }
}
