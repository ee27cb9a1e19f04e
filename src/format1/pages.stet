// The archive's file, which is read a page at a time so that a search only pays for what it
// touches.
//
// The contents begin with a signature. After them comes a 32-bit checksum for each page of 4,096
// bytes, of which the last may be short. No byte is used until its page has been checked.
import crc
import io
import /src/unreadable { Unreadable }

pub const signature = "QUOTES\t1"  // The last byte is the format's version.

pub const page_size = 4096
const checksum_size = 4
const not_cached = -1

type Medium = file(io.File) | memory(List<u8>)

pub type Pages {
  medium: Medium,
  pub readonly size: Size,
  checksums: List<u8>,
  // The pages that have been checked, side by side in the order that they were needed. If each were
  // at its own offset, the system's huge pages would cost 2 MB for every one that's read.
  cache: List<u8> = [],
  places: List<Int>,  // Where each page is in the cache.
}

pub fn has_signature(file: io.File) -> Bool {
  file.read_exact(0, signature.size) is some(start) and start[..] == signature.bytes
}

pub fn Pages.open(take file: io.File) -> Pages {
  if not has_signature(file) { fail Unreadable.not_archive }
  size = file.size()
  Pages.on(:file(file), size)
}

// Only tests call this.
pub fn Pages.in_memory(take sealed: List<u8>) -> Pages {
  if not sealed.starts_with(signature) { fail Unreadable.not_archive }
  size = sealed.size
  Pages.on(:memory(sealed), size)
}

fn Pages.on(take medium: Medium, file_size: Size) -> Pages {
  page_count = file_size.ceil_div(page_size + checksum_size)
  size = file_size - page_count * checksum_size
  if size.ceil_div(page_size) != page_count { fail Unreadable.damaged }
  var checksums = List.filled(file_size - size, u8(0))
  medium.fill(size, edit checksums)
  Pages { medium, size, checksums, places: List.filled(page_count, not_cached) }
}

fn Medium.fill(self, at: Size, edit into: [u8]) {
  match self {
    :file(file) => if file.read_at(at, edit into) < into.size { fail Unreadable.damaged }
    :memory(bytes) => into.copy_from(bytes[at..at + into.size])
  }
}

// Appends the `size` bytes at `at`.
pub fn Pages.read(edit self, at: Size, size: Size, edit out: List<u8>) {
  end = at + size
  if end > @size { fail Unreadable.damaged }
  var from = at
  while from < end {
    (place, part) = (@place_of(from), min(page_size - from % page_size, end - from))
    out.extend(@cache[place..place + part])
    from += part
  }
}

// Reads 8 bytes, lowest first.
pub inline fn Pages.word(edit self, at: Size) -> u64 {
  if at + 8 > @size or at % page_size > page_size - 8 { return @word_at_edge(at) }
  place = @place_of(at)
  @cache.load_le64(place)
}

fn Pages.word_at_edge(edit self, at: Size) -> u64 {
  var bytes = List<u8>()
  @read(at, 8, edit bytes)
  bytes.load_le64(0)
}

// Returns the `size` bytes at `at` without keeping their pages, for one pass over many of them.
pub fn Pages.read_uncached(self, at: Size, size: Size) -> List<u8> {
  if at + size > @size { fail Unreadable.damaged }
  var bytes = @fetch(at / page_size, (at + size).ceil_div(page_size))
  bytes.remove_range(0, at % page_size)
  bytes.truncate(size)
  bytes
}

// Returns where a byte is in the cache, after loading its page if need be.
inline fn Pages.place_of(edit self, at: Size) -> Int {
  page = at / page_size
  if @places[page] == not_cached { @load(page) }
  @places[page] + at % page_size
}

fn Pages.load(edit self, page: Size) {
  bytes = @fetch(page, page + 1)
  @places[page] = @cache.size
  @cache.extend(bytes)
}

// Reads and checks the pages from `first` up to `end`.
fn Pages.fetch(self, first: Size, end: Size) -> List<u8> {
  var bytes = List.filled(min(end * page_size, @size) - first * page_size, u8(0))
  @medium.fill(first * page_size, edit bytes)
  for page in first..end {
    found = checksum(page, bytes.chunk_up_to(page - first, page_size))
    if found != @checksums.load_le32(page * checksum_size) { fail Unreadable.damaged }
  }

  bytes
}

// The page's number is the seed, so that a good page in the wrong place is noticed.
pub fn checksum(page: Size, bytes: [u8]) -> u32 { crc.crc32c(u32.wrap(page), bytes) }
