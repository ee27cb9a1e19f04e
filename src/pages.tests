import random
import ./samples { noise }

fn sealed(contents: [u8], piece_size: Size) -> List<u8> {
  var file = List<u8>(), sealer = Sealer.new()
  for piece in contents.chunks(piece_size) { sealer.add(piece, block => file.extend(block)) }
  expect sealer.finish(block => file.extend(block)) == file.size
  file
}

fn Cache.bytes_at(edit self, pages: Pages, at: Size, size: Size) -> List<u8> {
  copy @view(pages, at, size)[..size]
}

test "the format, worked by hand" {
  file = sealed("abc", 1)
  expect file.size == 8 + 1024 + 4 and file.starts_with("QUOTES\t4abc\u{0}")
  expect file.load_le32(8 + 1024) == crc.crc32c(0, file[8..8 + 1024]) ^ 0x63_6261
}

test "any stretch reads back, in any order, as the cache fills and grows" (seed: u8) {
  contents = noise(100 * page_size, 1)
  pages = Pages.in_memory(sealed(contents, 700))
  var rng = random.new(u64(seed)), cache = Cache.new(64)
  for _ in 0..40 {
    size = [1, 7, 1500, max_view][rng.below(4)]
    at = rng.below(contents.size - size + 1)
    expect cache.bytes_at(pages, at, size)[..] == contents[at..at + size]
  }

  expect cache.bytes_at(pages, contents.size - 1, 2) fails Unreadable.damaged
}

test "a file of several blocks is the same however its contents are cut" {
  contents = noise(1000, 2).repeat(write_size / 400)
  expect sealed(contents, 999) == sealed(contents, contents.size)
  var cache = Cache.new(16)
  pages = Pages.in_memory(sealed(contents, 999))
  expect cache.bytes_at(pages, write_size - 5000, 9000)[..] == contents[write_size - 5000..][..9000]
}

test "damage is noticed by each read that touches its page, and by no other" {
  contents = noise(8 * page_size, 1)
  var file = sealed(contents, 100), cache = Cache.new(16)
  file[signature.size + 5 * sealed_size + each(0, page_size - 1, sealed_size - 1)] ^= 1
  pages = Pages.in_memory(file)
  for page in [0, 1, 2, 3, 4, 6, 7] {
    expect cache.bytes_at(pages, page * page_size, page_size)[..] == contents.chunk(page, page_size)
  }

  expect cache.bytes_at(pages, 5 * page_size - 1, 2) fails Unreadable.damaged
  expect cache.bytes_at(pages, 6 * page_size - 1, 1) fails Unreadable.damaged
  expect cache.bytes_at(pages, 0, 8 * page_size) fails Unreadable.damaged
}

test "a good page in the wrong place is noticed" {
  var file = sealed(noise(2 * page_size, 1), 100), cache = Cache.new(16)
  file.copy_items(signature.size, signature.size + sealed_size, sealed_size)
  expect cache.bytes_at(Pages.in_memory(file), page_size, 1) fails Unreadable.damaged
}

test "a file that's cut inside a page is refused" {
  var file = sealed(noise(2 * page_size, 1), 100)
  file.truncate(file.size - each(1, 4, page_size, 2 * sealed_size))
  expect Pages.in_memory(file) fails Unreadable.damaged
}
