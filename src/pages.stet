// The archive's file, which is read a few pages at a time so that a search only pays for what it
// touches.
//
// After a signature come pages of 1,024 bytes, each followed by its checksum so that one read gets
// both. No byte is used until its page has been checked. An address counts only the pages' bytes.
//
// The first 4 of those bytes are the archive's stamp, which is mixed into every checksum so that a
// page from another archive is noticed. So is damage to the stamp, since no page then matches. The
// second format had no stamp, but it always began with 4 zeros, so it's read in just the same way.
import crc
import io
import ./numbers { Width, spare_size }
import ./page_format { number_in }
import ./unreadable { Unreadable }

pub const signature = "QUOTES\t4"  // The last byte is the format's version.

pub fn is_signature(bytes: [u8]) -> Bool {
  bytes == signature.bytes or bytes == "QUOTES\t3".bytes or bytes == "QUOTES\t2".bytes
}

pub const page_size = 1024
const sealed_size = page_size + 4

// The system caches a file best if it's written in large, aligned blocks.
const write_size = 1 << 19

// The page's number is the seed, so that a good page in the wrong place is noticed.
fn checksum(stamp: u32, page: Size, bytes: [u8]) -> u32 {
  crc.crc32c(u32.wrap(page), bytes) ^ stamp
}

// Where in the file the byte with this address is.
pub spec fn offset_of(address: Int) -> Int { 8 + address + 4 * (address / 1024) }

// A file's pages have these bytes from `address` on.
pub spec fn has_at(file: [u8], address: Int, bytes: [u8]) -> Bool {
  every i in 0..bytes.size { file.get(offset_of(address + i)) == bytes[i] }
}

// Turns an archive's contents into its file, and passes that on a block at a time.
pub type Sealer {
  pub readonly address: Size = 0,  // Where the next byte goes.
  pending: List<u8> = copy signature.bytes,
  stamp: u32 = 0,  // This is known once the first page is full.
  pub readonly added: ProofOnly<List<u8>> = proof_only([]),
  sent: ProofOnly<List<u8>> = proof_only([]),
}
  claim @added.size == @address and @sent.size + @pending.size == offset_of(@address)
  claim has_at(@sent + @pending, 0, @added)

pub fn Sealer.new() -> Sealer {
  claim result.added == []

  Sealer {}
}

pub inline fn Sealer.add<E>(edit self, contents: [u8], write: fn([u8]) fails E) {
  claim if succeeds { @added == old @added + contents }

  var done = 0
  while done < contents.size {
    done += @add_to_page(contents[done..])
    if @pending.size >= write_size + sealed_size { @send(write_size, write) }
  }
}

// This is the only caller of `write`, so `sent` is the file so far.
inline fn Sealer.send<E>(edit self, size: Size, write: fn([u8]) fails E) {
  claim @added == old @added
  claim if succeeds { @pending.size == old @pending.size - size }

  write(@pending[..size])
  @sent = proof_only(@sent + @pending[..size])
  @pending.remove_range(0, size)
}

// Returns how many of the bytes fitted.
fn Sealer.add_to_page(edit self, contents: [u8]) -> Size {
  require not contents.is_empty()
  claim result <= contents.size and @added == old @added + contents[..result]

  part = contents.first_items(page_size - @address % page_size)
  @pending.extend(part)
  @address += part.size
  @added = proof_only(@added + part)
  if @address % page_size == 0 {
    page = @pending.last_items(page_size)
    if @address == page_size { @stamp = page.load_le32(0) }
    @pending.put_le32(checksum(@stamp, @address / page_size - 1, page))
  }

  part.size
}

// Adds zeros, so that a page will end after `more` bytes.
pub fn Sealer.pad(edit self, more: Size = 0) {
  claim (old @added).is_prefix_of(@added) and (@address + more) % page_size == 0
  claim @address < old @address + page_size

  var zeros = List.filled((-@address - more).floor_mod(page_size), u8(0))
  while not zeros.is_empty() { zeros.remove_range(0, @add_to_page(zeros)) }
}

// Passes on the rest of the file, and returns the file's size.
pub inline fn Sealer.finish<E>(edit self, write: fn([u8]) fails E) -> Size {
  claim if succeeds {
    @file().size == result and seals(@file(), @added) and (old @added).is_prefix_of(@added)
  }

  claim if succeeds and old @address % page_size == 0 { @added == old @added }

  @pad()
  @send(@pending.size, write)
  signature.size + @address / page_size * sealed_size
}

// All that has been passed to `write`.
pub spec fn Sealer.file(self) -> [u8] { @sent }

type Medium = file(io.File) | memory(List<u8>)

pub type Pages { medium: Medium, stamp: u32, pub readonly count: Size }

// A file has exactly these contents, in whole pages.
pub spec fn seals(file: [u8], contents: [u8]) -> Bool {
  contents.size % 1024 == 0 and file.size == offset_of(contents.size) and has_at(file, 0, contents)
}

// Whether the file has these bytes, going by every read of it so far.
pub spec fn Pages.come_from(self, file: [u8]) -> Bool {
  file.le32(8) == @stamp and match @medium {
    :file(handle) => io.holds(handle.name, file)
    :memory(bytes) => bytes == file
  }
}

// A page of a file, without its checksum.
pub spec fn page_of(file: [u8], page: Int) -> [u8] {
  at = 8 + 1028 * page
  if page >= 0 and at + 1024 <= file.size { file[at..at + 1024] } else { [] }
}

// Whether a file has this page, and a checksum that matches it and the file's own stamp.
pub spec fn is_intact(file: List<u8>, page: Int) -> Bool {
  at = 8 + 1028 * page
  page >= 0
    and at + 1028 <= file.size
    and crc.crc32c(u32.wrap(page), file[at..at + 1024]) ^ file.load_le32(8)
      == file.load_le32(at + 1024)
}

pub fn Pages.open(take file: io.File) -> Pages {
  claim every bytes: List<u8> {
    if succeeds and result.come_from(bytes) { bytes.size == offset_of(result.count * page_size) }
  }

  size = file.size()
  start = file.read_exact(0, min(size, signature.size + 4)) else fail Unreadable.damaged
  Pages.on(:file(file), start, size)
}

pub fn Pages.through(self, take other: io.File) -> Pages? {
  :file(file) = @medium else return none
  if file.stat().is_same_file(other.stat()) {
    Pages { medium: :file(other), stamp: @stamp, count: @count }
  } else {
    none
  }
}

// Only tests call this.
pub fn Pages.in_memory(take sealed: List<u8>) -> Pages {
  (start, size) = (copy sealed.first_items(signature.size + 4), sealed.size)
  Pages.on(:memory(sealed), start, size)
}

// `start` is the file's signature and stamp, or as much of those as it has.
fn Pages.on(take medium: Medium, start: [u8], file_size: Size) -> Pages {
  if not is_signature(start.first_items(signature.size)) { fail Unreadable.not_archive }
  size = file_size - signature.size
  if size <= 0 or size % sealed_size != 0 { fail Unreadable.damaged }
  Pages { medium, stamp: start.load_le32(signature.size), count: size / sealed_size }
}

// A run of pages as they are in the file. Its memory is used again for each run.
pub type Run { first: Size = 0, end: Size = 0, stamp: u32 = 0, bytes: List<u8> = [] }

pub fn Run.new() -> Run { Run {} }

pub fn Run.has(self, page: Size) -> Bool { @first <= page < @end }

pub spec fn Run.agrees_with(self, file: [u8]) -> Bool {
  size = (@end - @first) * sealed_size
  0 <= size <= @bytes.size
    and file.le32(8) == @stamp
    and appears_at(file, @bytes[..size], signature.size + @first * sealed_size)
}

pub fn Run.fetch(edit self, pages: Pages, first: Size, end: Size) {
  claim every file: List<u8> {
    if succeeds and pages.come_from(file) and first < end { @agrees_with(file) }
  }

  claim if succeeds { @first == first and @end == end }

  if not (first <= end <= pages.count) { fail Unreadable.damaged }
  (at, size) = (signature.size + first * sealed_size, (end - first) * sealed_size)
  (@first, @end) = (0, 0)
  @bytes.grow_to(size + spare_size, 0)
  match pages.medium {
    :file(file) => if file.read_at(at, edit @bytes[..size]) < size { fail Unreadable.damaged }
    :memory(bytes) => @bytes[..size].copy_from(bytes[at..at + size])
  }

  (@first, @end, @stamp) = (first, end, pages.stamp)
}

// Returns a page and some spare bytes after it, or none if it's damaged.
pub inline fn Run.checked(self, page: Size) -> [u8]? {
  require @has(page)
  claim every file: List<u8> {
    if @agrees_with(file) and result is some(bytes) {
      is_intact(file, page)
        and bytes.size >= page_size
        and bytes[..page_size] == page_of(file, page)
    }
  }

  at = (page - @first) * sealed_size
  bytes = @bytes[at..at + page_size + spare_size]
  if checksum(@stamp, page, bytes[..page_size]) == bytes.load_le32(page_size) {
    bytes
  } else {
    none
  }
}

// The most bytes that `Cache.view` returns.
pub const max_view = 15 * page_size

const view_spare_size = 64

// Where several pages near each other are wanted, the rest of their group is read too.
const group_size = 16
const min_wanted_nearby = 3

// Touching new memory costs more than reading a page again, so a cache only grows if it's busy.
const misses_per_slot = 2
const not_cached = -1

// Checked pages. Each has its slot by its number, so that neighbors are side by side. There are
// more slots at the end, for a view that would wrap around.
pub type Cache {
  slot_count: Size,
  max_slot_count: Size,
  numbers: List<Int> = [],
  bytes: List<u8> = [],
  run: Run = Run {},
  misses: Size = 0,
  pub reads_ahead: Bool = true,  // If not, it doesn't grow either.
}

// Each slot that's in use has an intact page of the file.
pub spec fn Cache.agrees_with(self, file: List<u8>) -> Bool {
  every slot, page in @numbers {
    page == not_cached
      or (is_intact(file, page) and appears_at(@bytes, page_of(file, page), slot * page_size))
  }
}

pub fn Cache.new(max_slot_count: Size) -> Cache {
  require max_slot_count.is_power_of_two()
  claim every file: List<u8> { result.agrees_with(file) }

  var cache = Cache { slot_count: 0, max_slot_count }
  cache.resize(group_size)
  cache
}

fn Cache.resize(edit self, slot_count: Size) {
  claim every page in @numbers { page == not_cached }

  (@slot_count, @misses) = (slot_count, 0)
  @numbers = List.filled(slot_count + group_size, not_cached)
  @bytes.grow_to(slot_count * page_size + view_spare_size, 0)
}

// Returns the `size` bytes at `at`, and at least 8 spare ones after them.
pub inline fn Cache.view(edit self, pages: Pages, at: Size, size: Size) -> edit [u8]
    fails Unreadable | io.Error {
  start = @position_of(pages, at, size)
  @bytes[start..start + size + view_spare_size]
}

// Loads those bytes if need be, and returns where they are in the cache.
inline fn Cache.position_of(edit self, pages: Pages, at: Size, size: Size) -> Size
    fails Unreadable | io.Error {
  require size <= max_view

  // They're the file's own bytes, from pages whose checksums match.
  claim every file: List<u8> {
    if succeeds and pages.come_from(file) and (old self).agrees_with(file) {
      @agrees_with(file) and are_checked(@bytes, result, file, at, size)
    }
  }

  (first, last) = (at / page_size, (at + max(size, 1) - 1) / page_size)
  var slot = first & (@slot_count - 1)
  if last - first > 1 or @numbers[slot] != first or @numbers[slot + last - first] != last {
    slot = @load(pages, first, last)
  }

  prove every file: List<u8> {
    if @agrees_with(file) {
      are_checked(@bytes, slot * page_size + at % page_size, file, at, size)
    }
  } by {
    side_by_side(self, file, slot, at, size)
  }

  slot * page_size + at % page_size
}

// From `start` on, these are the file's `size` bytes at address `at`, and their pages are intact.
pub spec fn are_checked(bytes: [u8], start: Int, file: List<u8>, at: Int, size: Int) -> Bool {
  every i in 0..size {
    0 <= start + i < bytes.size
      and file.get(offset_of(at + i)) == bytes[start + i]
      and is_intact(file, (at + i) / page_size)
  }
}

proof fn side_by_side(cache: Cache, file: List<u8>, slot: Int, at: Size, size: Size) {
  spec first = at / page_size

  require cache.agrees_with(file)
  require every page in first..(at + max(size, 1) - 1) / page_size + 1 {
    cache.numbers.get(slot + page - first) == page
  }

  claim are_checked(cache.bytes, slot * page_size + at % page_size, file, at, size)

  spec start = slot * page_size + at % page_size
  prove every i in 0..size {
    0 <= start + i < cache.bytes.size
      and file.get(offset_of(at + i)) == cache.bytes[start + i]
      and is_intact(file, (at + i) / page_size)
  } by {
    spec (page, offset) = ((at + i) / page_size, (at + i) % page_size)
    prove cache.numbers.get(slot + page - first) == page
  }
}

pub inline fn Cache.number(edit self, pages: Pages, at: Size, width: Width) -> Size {
  claim every file: List<u8> {
    if succeeds and pages.come_from(file) and (old self).agrees_with(file) {
      @agrees_with(file) and every contents: List<u8> {
        if has_at(file, 0, contents) and at + width <= contents.size {
          result == number_in(contents, at, width)
        }
      }
    }
  }

  bytes = @view(pages, at, width)

  numbers.load(bytes, 0, width)
}

// Returns the slot of the first page.
fn Cache.load(edit self, pages: Pages, first: Size, last: Size) -> Size {
  claim if succeeds {
    every page in first..last + 1 { @numbers.get(result + page - first) == page }
  }

  claim every file: List<u8> {
    if succeeds and pages.come_from(file) and (old self).agrees_with(file) { @agrees_with(file) }
  }

  if last >= pages.count { fail Unreadable.damaged }
  if @misses > misses_per_slot * @slot_count and @slot_count < @max_slot_count {
    @resize(min(@slot_count * 4, @max_slot_count))
  }

  slot = first & (@slot_count - 1)
  @bytes.grow_to((slot + last + 1 - first) * page_size + view_spare_size, 0)
  for page in first..last + 1 {
    if @numbers[slot + page - first] == page { continue }
    group = page - page % group_size
    if @reads_ahead and slot + last - first < @slot_count and @is_dense_near(group) {
      @copy_in(pages, group, min(group + group_size, pages.count), slot - first)
    } else {
      @copy_in(pages, page, last + 1, slot - first)
    }

    if @numbers[slot + page - first] != page { fail Unreadable.damaged }
  }

  slot
}

fn Cache.is_dense_near(self, group: Size) -> Bool {
  var count = 0
  for page in max(group - group_size, 0)..group + group_size {
    count += Int(@numbers[page & (@slot_count - 1)] == page)
  }

  count >= min_wanted_nearby
}

// Reads pages into the slots that are `shift` from their numbers. A damaged one is left out.
fn Cache.copy_in(edit self, pages: Pages, first: Size, end: Size, shift: Int) {
  claim @numbers.size == old @numbers.size
  claim every slot, page in @numbers { page == (old @numbers)[slot] or page == slot - shift }
  claim every file: List<u8> {
    if succeeds and pages.come_from(file) and (old self).agrees_with(file) { @agrees_with(file) }
  }

  @run.fetch(pages, first, end)
  if @reads_ahead { @misses += end - first }
  for page in first..end {
    bytes = @run.checked(page) else continue
    @bytes.chunk(page + shift, page_size).copy_from(bytes[..page_size])
    @numbers[page + shift] = page
  }
}
