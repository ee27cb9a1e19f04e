// The windows that were sampled in the last two rounds of the parse, in a table that fits a cache.
//
// The parser hashes a window once, to look in both this table and `Windows`. So this has no key of
// its own, and is passed the one that `Windows` holds.
import ./windows { HashKey, are_same }

// A slot is 0 if it's empty. Otherwise it has an offset from `base` in its low bits, and some of
// the hash above.
const offset_bits = 22
const offset_mask = (u32(1) << offset_bits) - 1

// Slots are probed this many at a time, and at most half of them are used.
const row_size = 8
const first_slot_bits = 4
const filter_bits = 13

pub type Recent {
  // Three bits of one word are set for each window, which rules out nearly all others at once.
  filter: List<u64> = List.filled(1 << filter_bits, 0),
  slots: List<u32> = List.filled(1 << first_slot_bits, 0),
  slot_bits: Int where 0 < it <= 32 = first_slot_bits,
  base: Size = 0,
  samples: List<Size> = [],
  carried: Size = 0,  // How many of the samples are from the round before.
}

pub fn Recent.new() -> Recent { Recent {} }

// Forgets all but the last round's samples. Those that follow will be at `next_sample` or later.
pub fn Recent.start_round(edit self, text: [u8], key: HashKey, next_sample: Size) {
  @samples.remove_range(0, @carried)
  @carried = @samples.size
  @base = @samples.first() else next_sample
  @refill(text, key)
}

fn Recent.grow(edit self, text: [u8], key: HashKey) {
  @slot_bits += 1
  @refill(text, key)
}

simd fn Recent.refill(edit self, text: [u8], key: HashKey) {
  @filter.fill(0)
  @slots.clear()
  @slots.grow_by(1 << @slot_bits, 0)
  for i in 0..@samples.size {
    at = @samples[i]
    @put(key.hash(text, at), at)
  }
}

// Whether the table might have a window with this hash.
pub inline fn Recent.may_have(self, code: u64) -> Bool {
  (~@filter[word_of(code)] & bits_of(code)) == 0
}

// Returns the first position that was added with the same window as the one at `at`.
pub inline fn Recent.find(self, text: [u8], code: u64, at: Size) -> Size? {
  var first = @home(code)
  loop {
    row = @slots[first..first + row_size]
    var tagged = lanes_where(k => (row[k] & ~offset_mask) == tag_of(code))
    while tagged != 0 {
      source = @base + (row[tagged.trailing_zeros()] & offset_mask)
      if are_same(text, source, at) { return source }
      tagged &= tagged - 1
    }

    if lanes_where(k => row[k] == 0) != 0 { return none }
    first = @next_row(first)
  }
}

// Adds the window at `at`, and returns true, unless an equal one is there already.
pub inline fn Recent.add(edit self, text: [u8], key: HashKey, code: u64, at: Size) -> Bool {
  if @may_have(code) and @find(text, code, at) is not none { return false }
  if @samples.size * 2 >= 1 << @slot_bits { @grow(text, key) }
  @samples.push(at)
  @put(code, at)
  true
}

inline fn Recent.put(edit self, code: u64, at: Size) {
  require 0 <= at - @base <= offset_mask

  @filter[word_of(code)] |= bits_of(code)
  var first = @home(code)
  loop {
    edit row = @slots[first..first + row_size]
    free = lanes_where(k => row[k] == 0)
    if free != 0 {
      row[free.trailing_zeros()] = tag_of(code) | u32(at - @base)
      return
    }

    first = @next_row(first)
  }
}

inline fn Recent.home(self, code: u64) -> Int { Int(code >> (64 - @slot_bits)) & ~(row_size - 1) }

inline fn Recent.next_row(self, first: Int) -> Int { (first + row_size) & ((1 << @slot_bits) - 1) }

inline fn lanes_where(f: fn(Int) -> Bool) -> u32 {
  var lanes = u32(0)
  for k in 0..row_size {
    lanes |= if f(k) { u32(1) << k } else { 0 }
  }

  lanes
}

inline fn tag_of(code: u64) -> u32 { (u32.wrap(code) & ~offset_mask) | (1 << offset_bits) }

inline fn word_of(code: u64) -> Int { Int(code >> (64 - filter_bits)) }

inline fn bits_of(code: u64) -> u64 { patterns[Int(code & 1023)] }

const patterns: List<u64> = List.filled_by(1024, pattern)

fn pattern(n: Int) -> u64 {
  mixed = u64(n + 1) *% 0x9e37_79b9_7f4a_7c15
  (u64(1) << (n % 64)) | (u64(1) << Int(mixed >> 58)) | (u64(1) << Int((mixed >> 40) & 63))
}
