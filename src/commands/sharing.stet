// What the commands that read an archive need, to share their work among the cores.
import io
import /src/archive { Archive }
import /src/originals { Span }

const max_print_size = 1 << 24

// Returns the next part of what's before `end`, and moves `at` past it.
pub fn next_part(edit at: Size, end: Size, size: Size) -> Span? {
  if at >= end { return none }
  part = Span { start: at, end: min(at + size, end) }
  at = part.end
  part
}

// Prints for whichever core's turn it is. It fails as soon as any output has been lost.
pub fn print_part(bytes: [u8]) {
  io.with_stdout(print => for block in bytes.chunks(max_print_size) { print(block) })
}

// Cores that read through one handle slow each other down. They only share it if the archive can't
// be opened again, as when a build has just replaced it.
pub inline fn with_own_handle<T: Owned, E>(
  archive: Archive,
  path: Path,
  use: fn(Archive) -> T fails E,
) -> T {
  own = archive.through(io.open(path)) catch _ { none }
  if own is some(reopened) { use(reopened) } else { use(archive) }
}
