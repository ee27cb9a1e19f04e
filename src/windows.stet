// Remembers where each window of 16 bytes was first seen, so that the builder can find sources.

pub const window_size = 16

const first_slot_bits = 10
const position_bits = 48  // No list is longer than this allows.
const position_mask = (u64(1) << position_bits) - 1

// A hash table with linear probing. A slot is 0 if it's empty. Otherwise it has a position plus 1
// in its low bits, and more of the hash above, so that most misses never touch the text.
pub type Windows { slots: List<u64>, slot_bits: Int where 0 < it <= position_bits, count: Size }

pub fn Windows.new() -> Windows {
  Windows { slots: List.filled(1 << first_slot_bits, u64(0)), slot_bits: first_slot_bits, count: 0 }
}

// Returns the first position that was added with the same window as the one at `at`.
pub fn Windows.find(self, text: [u8], at: Size) -> Size? {
  slot = @slots[@probe(text, at)]
  if slot == 0 { none } else { position_in(slot) }
}

// Adds the window at `at`, unless an equal one is there already.
pub fn Windows.add(edit self, text: [u8], at: Size) {
  index = @probe(text, at)
  if @slots[index] != 0 { return }
  @slots[index] = tag_of(hash(text, at)) | u64(at + 1)
  @count += 1
  if @count * 3 > @slots.size * 2 { @grow(text) }
}

// Starts to load the slot for a window that will be looked up soon.
pub fn Windows.prefetch(self, text: [u8], at: Size) {
  if at + window_size <= text.size { @slots.prefetch(@home(hash(text, at))) }
}

// Returns the slot that has this window, or else the empty one where it belongs.
inline fn Windows.probe(self, text: [u8], at: Size) -> Int {
  code = hash(text, at)
  var index = @home(code)
  loop {
    slot = @slots[index]
    if slot == 0 { return index }
    if (slot & ~position_mask) == tag_of(code)
        and window(text, position_in(slot)) == window(text, at) {
      return index
    }

    index = (index + 1) & (@slots.size - 1)
  }
}

fn Windows.grow(edit self, text: [u8]) {
  smaller = replace(edit @slots, List.filled(@slots.size * 2, u64(0)))
  @slot_bits += 1
  for i, slot in smaller {
    if smaller.get(i + 16) is some(ahead) and ahead != 0 { text.prefetch(position_in(ahead)) }
    if slot != 0 { @slots[@probe(text, position_in(slot))] = slot }
  }
}

fn Windows.home(self, code: u64) -> Int { Int(code >> (64 - @slot_bits)) }

fn position_in(slot: u64) -> Size { Int(slot & position_mask) - 1 }

fn tag_of(code: u64) -> u64 { code <<% position_bits }

fn window(text: [u8], at: Size) -> (u64, u64) { (text.load_le64(at), text.load_le64(at + 8)) }

fn hash(text: [u8], at: Size) -> u64 {
  (first, second) = window(text, at)
  mixed = (first *% 0x9e37_79b9_7f4a_7c15).rotate_left(29) ^ second
  mixed.mul_high(0xd6e8_feb8_6659_fd93) ^ (mixed *% 0xd6e8_feb8_6659_fd93)
}
