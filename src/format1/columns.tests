import ./writer { first_column, pages_of, write_bytes, write_column }

test "the format, worked by hand" {
  var out = List<u8>()
  write_column(edit out, [6, 1, 4])
  expect out.load_le64(0) == 3 and out.load_le64(8) == 3
  expect out[16..] == [0b00_001_110, 0b1, 0, 0, 0, 0, 0, 0, 0, 0]
}

test "numbers of every width read back" (raw: List<u64>, width: Width) {
  numbers = (raw + [~u64(0), 0, ~u64(0)]).map(n => Size(Int(n % (u64(1) << width))))
  var pages = pages_of((edit out) => write_column(edit out, numbers)), at = first_column
  column = Column.open(edit pages, edit at)
  expect at == pages.size
  expect List.filled_by(column.count, i => column.get(edit pages, i)) == numbers
  expect column.get(edit pages, column.count) fails Unreadable.damaged
}

test "a sorted column is searched" (raw: List<u8>, limit: u8) {
  numbers = raw.sorted()
  var pages = pages_of((edit out) => write_bytes(edit out, numbers)), at = first_column
  column = Column.open(edit pages, edit at)
  expect pages.read_uncached(column.locate_bytes(0, numbers.size), numbers.size) == numbers
  expect column.count_up_to(edit pages, limit) == numbers.count(n => n <= limit)
}

test "an impossible count or width is refused" {
  (count, width) = each((9, 0), (1, 57), (65, 1), (1 << 56, 56), (1 << 62, 1))
  var at = first_column
  var pages = pages_of((edit out) => {
    out.put_le64(u64(count))
    out.put_le64(u64(width))
    out.grow_by(16, 0)
  })

  expect Column.open(edit pages, edit at) fails Unreadable.damaged
}
