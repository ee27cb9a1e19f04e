// The parser's hits, each of which is a window that was seen before. This measures how far the two
// places have the same bytes.
import masks

// The most that `Hit.measure` compares in each direction.
pub const max_back = 32
pub const max_forward = 256

// The window at `at` was first sampled at `source`. The same bytes go on for `back` before those
// places and `forward` from them, without leaving the source's message.
pub data Hit { at: Size, source: Size, back: u16, forward: u16 }

// `start` and `end` are the bounds of the source's message.
pub inline fn Hit.measure(text: [u8], at: Size, source: Size, start: Size, end: Size) -> Hit {
  back = min(same_before(text, at, source), source - start)
  forward = same_after(text, at, source, min(end - source, max_forward))
  Hit { at, source, back: u16(back), forward: u16(forward) }
}

// Whether the bytes may be the same further than they were measured.
pub inline fn Hit.is_open_ended(self) -> Bool { (@back == max_back) | (@forward == max_forward) }

// Returns how many bytes before `at` match those before an earlier `source`, up to `max_back`.
pub inline fn same_before(text: [u8], at: Size, source: Size) -> Size {
  if source < max_back { return text[..at].common_suffix(text[..source]).size }
  (target, original) = (text[at - max_back..at], text[source - max_back..source])
  masks.bitmask_x32(k => target[k] != original[k]).leading_zeros()
}

// Returns how many bytes at `at` match those at an earlier `source`, up to `limit`.
pub inline fn same_after(text: [u8], at: Size, source: Size, limit: Size) -> Size {
  var size = 0
  while size < limit and at + size + 128 <= text.size {
    first = differences(text, at + size, source + size).trailing_zeros()
    second = differences(text, at + size + 64, source + size + 64).trailing_zeros()
    same = first + (first >> 6) * second
    size += same
    if same < 128 { return min(size, limit) }
  }

  while size < limit and at + size < text.size and text[at + size] == text[source + size] {
    size += 1
  }

  min(size, limit)
}

inline fn differences(text: [u8], at: Size, source: Size) -> u64 {
  (target, original) = (text[at..at + 64], text[source..source + 64])
  masks.bitmask_x64(k => target[k] != original[k])
}
