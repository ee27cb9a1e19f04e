// A table of seams, sorted by a signature that's made from the bytes around each.
//
// The signature's first bits choose a bucket, and a directory of 32-bit counts says where each
// bucket starts. An entry has the seam's place in its low bits, and more of the signature above. A
// phrase gives some of a signature's bits, so a search reads the buckets that begin with those, and
// tests each entry for the rest. What it finds still has to be checked against the text.
part proofs/seam_table

import ./numbers { Width, spare_size }
import ./pages { Cache, Pages, max_view }
import ./unreadable { Unreadable }

pub data Shape { bucket_bits: Int, place_bits: Int, entry_width: Width }
  where 0 < bucket_bits <= 24, 0 <= place_bits < 8 * entry_width

// The bits of a signature that a phrase gives, and their values. Signatures start at the top bit.
pub data Pattern { known: u64, bits: u64 }

pub spec fn Pattern.fits(self, signature: u64) -> Bool { signature & @known == @bits & @known }

inline fn Shape.bucket(self, signature: u64) -> Int { Int(signature >> (64 - @bucket_bits)) }

// Returns the part of a signature that an entry has, where it is in the entry.
inline fn Shape.rest(self, signature: u64) -> u64 {
  ((signature <<% @bucket_bits) >> (64 - 8 * @entry_width)) & (~u64(0) <<% @place_bits)
}

inline fn Shape.entry(self, signature: u64, place: u64) -> u64 { @rest(signature) | place }

// Returns the range of the buckets that begin with the bits that a pattern gives.
inline fn Shape.buckets_for(self, pattern: Pattern) -> (Int, Int) {
  claim 0 <= result.0 and result.1 <= 1 << @bucket_bits
  claim every signature: u64 {
    if pattern.fits(signature) { result.0 <= @bucket(signature) < result.1 }
  }

  free_bits = max(@bucket_bits - (~pattern.known).leading_zeros(), 0)
  bucket = (@bucket(pattern.bits) >> free_bits) << free_bits
  (bucket, bucket + (1 << free_bits))
}

// Returns the bits of an entry that a pattern gives, their values, and the bits of its place.
inline fn Shape.masks_for(self, pattern: Pattern) -> (u64, u64, u64) {
  // The entry for a seam that fits passes the test, and gives back its place.
  claim every signature: u64 {
    every place: u64 {
      if pattern.fits(signature) and place >> @place_bits == 0 {
        @entry(signature, place) & result.0 == result.1
          and @entry(signature, place) & result.2 == place
      }
    }
  } by {
    keeping_bits(self, pattern, signature, place)
  }

  (@rest(pattern.known), @rest(pattern.bits & pattern.known), (u64(1) << @place_bits) - 1)
}

fn Shape.directory_size(self) -> Int { 4 * ((1 << @bucket_bits) + 1) }

// Replaces `out` with a table, and returns the number of seams. `visit` is called twice, and passes
// each seam's signature and place to its argument.
pub inline fn build(edit out: List<u8>, shape: Shape, visit: fn(fn(u64, Size))) -> Size {
  var next = List.filled(1 << shape.bucket_bits, u32(0))
  visit((signature, _) => { next[shape.bucket(signature)] += 1 })

  // Every byte is written below, so whatever `out` had needn't be cleared.
  count = next.sum(n => Int(n))
  size = shape.directory_size() + count * shape.entry_width
  out.truncate(size)
  out.grow_to(size, 0)
  var total = u32(0)
  out.store_le32(0, 0)
  for bucket, edit start in next {
    total += replace(edit start, total)
    out.store_le32(4 * bucket + 4, total)
  }

  edit entries = out[shape.directory_size()..]
  visit((signature, place) => {
    edit index = next[shape.bucket(signature)]
    (at, entry) = (Int(index) * shape.entry_width, shape.entry(signature, u64(place)))
    index += 1
    entries.store_le32(at, u32.wrap(entry))
    if shape.entry_width > 4 {
      entries.store_le32(
        at + shape.entry_width - 4,
        u32.wrap(entry >> (8 * shape.entry_width - 32)),
      )
    }
  })

  count
}

pub data Table { shape: Shape, address: Size }

// The entries from `first` up to `end`.
pub data Rows { first: Size, end: Size } where first <= end

pub fn Rows.count(self) -> Size { @end - @first }

// Returns the rows that may fit a pattern.
pub fn Table.rows(self, pages: Pages, edit cache: Cache, pattern: Pattern) -> Rows {
  (first_bucket, end_bucket) = @shape.buckets_for(pattern)
  first = cache.number(pages, @address + 4 * first_bucket, 4)
  end = cache.number(pages, @address + 4 * end_bucket, 4)
  if first > end { fail Unreadable.damaged }
  Rows { first, end }
}

// Appends the place of each of those that does.
pub fn Table.find(
  self,
  pages: Pages,
  edit cache: Cache,
  pattern: Pattern,
  rows: Rows,
  edit places: List<Size>,
) {
  (width, entries) = (@shape.entry_width, @address + @shape.directory_size())
  (known, bits, place_mask) = @shape.masks_for(pattern)
  for first in rows.first..rows.end by max_view / 8 {
    count = min(max_view / 8, rows.end - first)
    view = cache.view(pages, entries + first * width, count * width)
    if width == 4 {
      find_narrow(view[..4 * count], u32(known), u32(bits), u32(place_mask), edit places)
      continue
    }

    for at in 0..count * width by width {
      entry = view.load_le64(at)
      if (entry & known) == bits { places.push(Int(entry & place_mask)) }
    }
  }
}

// Only archives of the second and third formats reach this. Their tables of fresh seams have
// entries of 4 bytes, and a joint's has 7.
simd fn find_narrow(
  entries: [u8],
  known: u32,
  bits: u32,
  place_mask: u32,
  edit places: List<Size>,
) {
  for row in entries.chunks(128) {
    var fitting = u32(0)
    if row.size == 128 {
      for k in 0..32 {
        fitting |= if (row.load_le32(4 * k) & known) == bits { u32(1) << k } else { 0 }
      }
    } else {
      for k in 0..row.size / 4 {
        fitting |= u32(Int((row.load_le32(4 * k) & known) == bits)) << k
      }
    }

    while fitting != 0 {
      places.push(row.load_le32(4 * fitting.trailing_zeros()) & place_mask)
      fitting &= fitting - 1
    }
  }
}
