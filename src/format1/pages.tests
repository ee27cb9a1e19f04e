import ./writer { seal }
import /src/samples { noise }

fn contents_of(size: Size) -> List<u8> { concat([signature, noise(size - signature.size, 1)]) }

fn sealed(size: Size) -> List<u8> {
  var file = contents_of(size)
  seal(edit file)
  file
}

// Reads in both ways, which have to agree.
fn Pages.bytes(edit self, at: Size, size: Size) -> List<u8> {
  uncached = @read_uncached(at, size) catch Unreadable(problem) {
    var ignored = List<u8>()
    expect @read(at, size, edit ignored) fails Unreadable.damaged
    fail problem
  }

  var cached = List<u8>()
  @read(at, size, edit cached)
  expect cached == uncached
  cached
}

test "contents read back, at the edges of pages" {
  size = each(8, 4095, 4096, 4097, 8192, 8199)
  var pages = Pages.in_memory(sealed(size))
  expect pages.word(size - 8) == contents_of(size).load_le64(size - 8)
  expect pages.bytes(0, size) == contents_of(size)
  expect pages.bytes(3, size - 4)[..] == contents_of(size)[3..size - 1]
  expect pages.bytes(1, size) fails Unreadable.damaged
  expect pages.word(size - 7) fails Unreadable.damaged
}

test "damage is noticed by each read that touches its page, and by no other" {
  var file = sealed(3 * page_size)
  file[each(page_size, 2 * page_size - 1, 3 * page_size + checksum_size)] ^= 1
  var pages = Pages.in_memory(file)
  expect pages.bytes(0, page_size) == contents_of(page_size)
  expect pages.word(page_size - 7) fails Unreadable.damaged
  expect pages.word(2 * page_size - 1) fails Unreadable.damaged
  expect pages.bytes(0, 3 * page_size) fails Unreadable.damaged
  expect pages.bytes(2 * page_size, page_size).size == page_size
}

test "a file that's cut short is refused" {
  var file = sealed(page_size + 10)
  file.truncate(file.size - each(1..40))
  expect read_first_word(file) fails Unreadable.damaged
}

fn read_first_word(take file: List<u8>) -> u64 {
  var pages = Pages.in_memory(file)
  pages.word(0)
}
