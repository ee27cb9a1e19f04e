// The archive's file, which is read a page at a time so that a search only pays for what it
// touches.
//
// The contents begin with a signature. After them comes a 32-bit checksum for each page of 4,096
// bytes, of which the last may be short. No byte is used until its page has been checked.
import crc
import hint
import io

pub const signature = "QUOTES\t1"  // The last byte is the format's version.

const page_size = 4096
const checksum_size = 4

pub table Unreadable | message: Str {
  not_archive        | "this isn't an archive made by this version of quotes"
  damaged            | "the archive is damaged"
}

pub type Pages {
  file: io.File?,      // This is none if `contents` was complete from the start.
  contents: List<u8>,  // A page that's never read stays untouched, and takes no memory.
  checksums: List<u8>,
  is_checked: List<Bool>,
}

// Appends the checksums, which makes the contents a whole file.
pub fn seal(edit contents: List<u8>) {
  var checksums = List<u8>()
  for page in 0..contents.size.ceil_div(page_size) { checksums.put_le32(checksum(contents, page)) }
  contents.append(checksums)
}

pub fn has_signature(file: io.File) -> Bool {
  file.read_exact(0, signature.size) is some(start) and start[..] == signature.bytes
}

pub fn Pages.open(take file: io.File) -> Pages {
  if not has_signature(file) { fail Unreadable.not_archive }
  file_size = file.size()
  (size, page_count) = layout(file_size)
  checksums = file.read_exact(size, file_size - size) else fail Unreadable.damaged
  Pages {
    file,
    contents: List.filled(size, u8(0)),
    checksums,
    is_checked: List.filled(page_count, false),
  }
}

pub fn Pages.in_memory(take sealed: List<u8>) -> Pages {
  if not sealed.starts_with(signature) { fail Unreadable.not_archive }
  (size, page_count) = layout(sealed.size)
  checksums = sealed.split_off(size)
  Pages { file: none, contents: sealed, checksums, is_checked: List.filled(page_count, false) }
}

// Returns the size of the contents, and the number of pages.
fn layout(file_size: Size) -> (Size, Size) {
  page_count = file_size.ceil_div(page_size + checksum_size)
  size = file_size - page_count * checksum_size
  if size.ceil_div(page_size) != page_count { fail Unreadable.damaged }
  (size, page_count)
}

pub fn Pages.size(self) -> Size { @contents.size }

pub fn Pages.bytes(edit self, at: Size, size: Size) -> edit [u8] fails Unreadable | io.Error {
  if at + size > @contents.size { fail Unreadable.damaged }
  @load(at, at + size)
  @contents[at..at + size]
}

// Reads 8 bytes, lowest first.
pub inline fn Pages.word(edit self, at: Size) -> u64 {
  if at + 8 > @contents.size { fail Unreadable.damaged }
  if not (@is_checked[at / page_size] & @is_checked[(at + 7) / page_size]) { @load(at, at + 8) }
  @contents.load_le64(at)
}

// Reads and checks the pages between two offsets, with one read for each run of missing pages.
fn Pages.load(edit self, start: Size, end: Size) {
  hint.no_inline()
  end_page = end.ceil_div(page_size)
  for page in start / page_size..end_page {
    if @is_checked[page] { continue }
    run = @is_checked[page..end_page].find(true) else end_page - page
    if @file is some(file) {
      (from, to) = (page * page_size, min((page + run) * page_size, @contents.size))
      if file.read_at(from, edit @contents[from..to]) < to - from { fail Unreadable.damaged }
    }

    for loaded in page..page + run {
      if checksum(@contents, loaded) != @checksums.load_le32(loaded * checksum_size) {
        fail Unreadable.damaged
      }

      @is_checked[loaded] = true
    }
  }
}

// The page's number is the seed, so that a good page in the wrong place is noticed.
fn checksum(contents: [u8], page: Size) -> u32 {
  crc.crc32c(u32.wrap(page), contents.chunk_up_to(page, page_size))
}
