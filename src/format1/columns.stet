// Lists of numbers in the archive, packed into as few bits as the largest needs.
//
// A column is its count and its width in bits, in 8 bytes each, and then the numbers, lowest bit
// first. It ends with 8 spare bytes, so that any number can be read with a single load.
import ./pages { Pages }
import /src/unreadable { Unreadable }

const max_width = 56
const header_size = 16
pub const spare_size = 8

type Width = Int where 1 <= it <= max_width

pub type Column { start: Size, pub readonly count: Size, width: Width }

// Opens the column at `at`, and moves `at` past it.
pub fn Column.open(edit pages: Pages, edit at: Size) -> Column {
  count = Size.of(pages.word(at)) else fail Unreadable.damaged
  width = Width.of(pages.word(at + 8)) else fail Unreadable.damaged
  start = at + header_size
  if packed_size(count, width) > pages.size - start { fail Unreadable.damaged }
  at = start + packed_size(count, width)
  Column { start, count, width }
}

// An index that's out of range has come from another column, and so is damage.
pub inline fn Column.get(self, edit pages: Pages, index: Size) -> Size {
  if index >= @count { fail Unreadable.damaged }
  bit = index * @width
  Int((pages.word(@start + bit / 8) >> (bit % 8)) & ((u64(1) << @width) - 1))
}

// Returns where in the pages to read part of a column that `write_bytes` wrote.
pub fn Column.locate_bytes(self, from: Size, size: Size) -> Size {
  if @width != 8 or from + size > @count { fail Unreadable.damaged }
  @start + from
}

// Returns how many numbers of a sorted column are at most `limit`.
pub fn Column.count_up_to(self, edit pages: Pages, limit: Int) -> Size {
  partition_point(0, @count, index => @get(edit pages, index) <= limit)
}

// Returns the first index from `start` to `end` that isn't `is_before`, or `end` if they all are.
pub inline fn partition_point<E>(
  start: Size,
  end: Size,
  is_before: fn(Size) -> Bool fails E,
) -> Size {
  var low = start, high = end
  while low < high {
    middle = (low + high) / 2
    if is_before(middle) { low = middle + 1 } else { high = middle }
  }

  low
}

pub fn packed_size(count: Size, width: Int) -> Int { (count * width).ceil_div(8) + spare_size }
