// Remembers where each window of 16 bytes was first sampled, so that the builder can find sources.
//
// It's a hash table far larger than any cache, so each bucket is one cache line. The buckets are
// divided into shards, which are filled on separate cores.
import parallel

pub const window_size = 16
const shard_count = 8

const slot_count = 10
const position_period = 1 << 32

const usual_load = 8  // Entries for each bucket, when the table is sized.
const max_load = 9
const first_shard_buckets = 1 << 15
const prefetch_distance = 16

pub data Sample { code: u64, at: Size }

// An entry is a tag from its hash, which is never 0, and the low 32 bits of its position.
// `overflow` has a bit for each kind of hash that found the bucket full, and went on to the next.
type Bucket { tags: [u16; slot_count], overflow: u32, positions: [u32; slot_count] }

const empty_bucket = Bucket { tags: [0; slot_count], overflow: 0, positions: [0; slot_count] }

pub type Windows { pub readonly key: HashKey, buckets: List<Bucket>, counts: [Size; shard_count] }

pub fn Windows.new(text_size: Size) -> Windows {
  shard_size = min(text_size / (8 * shard_count * usual_load) + 1, first_shard_buckets)
  Windows.empty(HashKey.random(), shard_size)
}

fn Windows.empty(key: HashKey, shard_size: Size) -> Windows {
  buckets = List.filled(shard_count * shard_size, empty_bucket)
  Windows { key, buckets, counts: [0; shard_count] }
}

// Each build draws its own, so that no sender can choose windows that crowd a table. It only
// decides where they're kept, and never which one is found, so it leaves no trace in the archive.
pub type HashKey { first: u64, second: u64 }

fn HashKey.random() -> HashKey {
  bytes = Random.bytes(16)
  HashKey { first: bytes.load_le64(0), second: bytes.load_le64(8) }
}

// Under some keys, windows that differ only in a counter would cluster but for the last product.
pub inline fn HashKey.hash(self, text: [u8], at: Size) -> u64 {
  (first, second) = (text.load_le64(at) ^ @first, text.load_le64(at + 8) ^ @second)
  (first.mul_high(second) ^ (first *% second)) *% 0x9e37_79b9_7f4a_7c15
}

pub inline fn are_same(text: [u8], a: Size, b: Size) -> Bool {
  ((text.load_le64(a) ^ text.load_le64(b)) | (text.load_le64(a + 8) ^ text.load_le64(b + 8))) == 0
}

pub inline fn Windows.prefetch(self, code: u64) { @buckets[home(code, @buckets.size)].prefetch() }

// Whether the table might have a window with this hash, going by its first bucket alone.
pub inline fn Windows.may_have(self, code: u64) -> Bool {
  bucket = @buckets[home(code, @buckets.size)]
  (bucket.slots_tagged(tag_of(code)) | (bucket.overflow & overflow_bit(code))) != 0
}

// Starts to load the text or the bucket that `find` will need after the first bucket.
pub inline fn Windows.prefetch_more(self, text: [u8], code: u64) {
  index = home(code, @buckets.size)
  if not @buckets[index].prefetch_text(text, code) { @buckets.prefetch(index + 1) }
}

// Returns the first position that was added with the same window as the one at `at`.
pub inline fn Windows.find(self, text: [u8], code: u64, at: Size) -> Size? {
  var index = home(code, @buckets.size)
  loop {
    bucket = @buckets[index]
    if bucket.find(text, code, at) is some(source) { return source }
    if (bucket.overflow & overflow_bit(code)) == 0 { return none }
    index += 1
    if index == (shard_of(code) + 1) * @shard_size() { index -= @shard_size() }
  }
}

// Samples that are waiting to be added, in order within each shard.
pub type NewSamples { shards: List<List<Sample>> }

pub fn NewSamples.new() -> NewSamples { NewSamples { shards: List.filled(shard_count, []) } }

pub inline fn NewSamples.push(edit self, sample: Sample) {
  @shards[shard_of(sample.code)].push(sample)
}

pub fn NewSamples.clear(edit self) {
  for edit shard in @shards { shard.clear() }
}

// Adds the samples whose windows are new. `done` is how much of the text has been sampled.
pub fn Windows.add(edit self, text: [u8], samples: NewSamples, done: Size) {
  fullest = range_max(k => @counts[k] + samples.shards[k].size)
  if fullest > @shard_size() * max_load {
    // Growing reads the text at random, so the table goes straight to the size for all of it.
    expected = fullest * (text.size / max(done / 16, 1)) / 16
    @grow(text, max(expected, fullest * 5 / 4) / usual_load + 1)
  }

  shard_size = @shard_size()
  edit buckets = @buckets[..]
  edit counts = @counts[..]
  parallel.each_index(shard_count, k => {
    counts[k] += add_to_shard(edit buckets.chunk(k, shard_size), k, text, samples.shards[k])
  })
}

inline fn range_max(f: fn(Int) -> Int) -> Int {
  var most = 0
  for k in 0..shard_count { most = max(most, f(k)) }
  most
}

fn Windows.shard_size(self) -> Int { @buckets.size / shard_count }

fn Windows.grow(edit self, text: [u8], shard_size: Size) {
  smaller = replace(edit self, Windows.empty(@key, shard_size))
  edit buckets = @buckets[..]
  edit counts = @counts[..]
  parallel.each_index(shard_count, k => {
    for part in smaller.buckets.chunk(k, smaller.shard_size()).chunks(256) {
      counts[k] += add_to_shard(
        edit buckets.chunk(k, shard_size),
        k,
        text,
        samples_in(part, k, text, smaller.key),
      )
    }
  })
}

// In a text of over 4 GB, an entry stands for each position with its low bits whose hash fits.
fn samples_in(buckets: [Bucket], shard: Int, text: [u8], key: HashKey) -> List<Sample> {
  var samples = List<Sample>()
  for i, bucket in buckets {
    if buckets.get(i + 2) is some(ahead) {
      for position in ahead.positions { text.prefetch(position) }
    }

    for slot, tag in bucket.tags {
      if tag == 0 { break }
      for at in Int(bucket.positions[slot])..=text.size - window_size by position_period {
        code = key.hash(text, at)
        if tag_of(code) == tag and shard_of(code) == shard { samples.push(Sample { code, at }) }
      }
    }
  }

  samples
}

// Returns how many of the samples were new.
simd fn add_to_shard(edit shard: [Bucket], number: Int, text: [u8], samples: [Sample]) -> Size {
  (table_size, start) = (shard_count * shard.size, number * shard.size)
  for sample in samples.first_items(2 * prefetch_distance) {
    shard.prefetch(home(sample.code, table_size) - start)
  }

  var added = 0
  for i, sample in samples {
    if i + 2 * prefetch_distance < samples.size {
      shard[home(samples[i + 2 * prefetch_distance].code, table_size) - start].prefetch()
      soon = samples[i + prefetch_distance].code
      index = home(soon, table_size) - start
      _ = shard[index].prefetch_text(text, soon)
      shard[min(index + Int(shard[index].tags[slot_count - 1] != 0), shard.size - 1)].prefetch()
    }

    added += Int(add_from(edit shard, home(sample.code, table_size) - start, text, sample))
  }

  added
}

inline fn add_from(edit shard: [Bucket], first: Int, text: [u8], sample: Sample) -> Bool {
  var index = first
  loop {
    edit bucket = shard[index]
    if bucket.find(text, sample.code, sample.at) is not none { return false }
    slot = bucket.slots_tagged(0).trailing_zeros()
    if slot < slot_count {
      (bucket.tags[slot], bucket.positions[slot]) = (tag_of(sample.code), u32.wrap(sample.at))
      return true
    }

    bucket.overflow |= overflow_bit(sample.code)
    index = if index + 1 == shard.size { 0 } else { index + 1 }
  }
}

inline fn Bucket.prefetch(self) { @tags.prefetch(0) }

inline fn Bucket.find(self, text: [u8], code: u64, at: Size) -> Size? {
  var slots = @slots_tagged(tag_of(code))
  while slots != 0 {
    // The window itself tells the high bits of its position.
    var source = Int(@positions[slots.trailing_zeros()])
    while source <= at {
      if are_same(text, source, at) { return source }
      source += position_period
    }

    slots &= slots - 1
  }

  none
}

// Returns whether there was any to load.
inline fn Bucket.prefetch_text(self, text: [u8], code: u64) -> Bool {
  slots = @slots_tagged(tag_of(code))
  if slots == 0 { return false }
  source = Int(@positions[slots.trailing_zeros()])
  text.prefetch(source - 8)
  text.prefetch(source + window_size + 7)
  true
}

inline fn Bucket.slots_tagged(self, tag: u16) -> u32 {
  var slots = u32(0)
  for k in 0..8 {
    slots |= if @tags[k] == tag { u32(1) << k } else { 0 }
  }

  slots | (u32(Int(@tags[8] == tag)) << 8) | (u32(Int(@tags[9] == tag)) << 9)
}

inline fn home(code: u64, bucket_count: Size) -> Int { Int(code.mul_high(u64(bucket_count))) }

inline fn shard_of(code: u64) -> Int { home(code, shard_count) }

inline fn tag_of(code: u64) -> u16 { u16.wrap(code >> 16) | 1 }

inline fn overflow_bit(code: u64) -> u32 { u32(1) << Int(code & 31) }
