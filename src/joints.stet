// The index of joints, which are the seams at each end of a reference and between pages of text.
//
// An original that isn't inside one run of fresh text crosses a joint, which splits the phrase into
// a head and a tail. Each way to split it is looked up.
part proofs/joints

import masks
import ./numbers { bits_for }
import ./pages { Cache, Pages }
import ./pieces { Reference }
import ./seam_table { Pattern, Shape, Table }

// There's a table for each stretch of this many bytes.
pub const usual_span = 1 << 30

// A signature is made from this many bytes before a joint, and after it.
const head_size = 8
const tail_size = 32

const prefetch_distance = 12

// The joints from `start` on in the text, of which there are at most `count`.
pub data JointTable { start: Size, count: Size, address: Size }

fn shape_for(count: Size) -> Shape {
  Shape { bucket_bits: (bits_for(count) - 4).clamp(1, 24), place_bits: 30, entry_width: 7 }
}

// A signature has the low bits of the 3 bytes on each side, from the joint outward, and then a hash
// of 4 more bytes on each side. Most joints are followed by quotation marks, which say little, so
// the tail's 4 bytes are taken from after those. A phrase may end among them, so some of the bits
// depend on the first byte alone, and some on the first two.
inline fn signature(around: [u8]) -> u64 {
  require around.size == head_size + tail_size

  far_tail = far_tail_at(around)
  (bytes, marks) = (around.load_le32(far_tail), u32(far_tail) << 8)
  near_bits(around.load_le64(head_size - 4)) | far_bits(
    hash((bytes & 255) ^ marks),
    hash((bytes & 65535) ^ (marks << 8)),
    hash(bytes ^ marks),
    hash(around.load_le32(1)),
  )
}

inline fn far_bits(byte: u64, pair: u64, tail: u64, head: u64) -> u64 {
  (byte & far_byte_bits)
    | ((pair >> 4) & far_pair_bits)
    | ((tail >> 7) & far_tail_bits)
    | ((head >> 10) & far_head_bits)
}

// Its best bits are the highest of the 32.
inline fn hash(bytes: u32) -> u64 { u64(bytes *% 0x9e37_79b1) }

inline fn near_bits(bytes: u64) -> u64 {
  (((bytes >> 24) & 127) << 57)
    | (((bytes >> 32) & 127) << 50)
    | (((bytes >> 16) & 31) << 45)
    | (((bytes >> 40) & 31) << 40)
    | (((bytes >> 8) & 15) << 36)
    | (((bytes >> 48) & 15) << 32)
}

const far_byte_bits = u64(15) << 28
const far_pair_bits = u64(7) << 25
const far_tail_bits = u64(7) << 22
const far_head_bits = u64(15) << 18

inline fn far_tail_at(around: [u8]) -> Int {
  require around.size == head_size + tail_size
  claim never panics
  claim head_size + 3 <= result <= head_size + tail_size - 4
  claim result == head_size + 3 or every k in head_size..result { is_mark(around[k]) }
  claim result == head_size + tail_size - 4
    or any k in head_size..result + 1 { not is_mark(around[k]) }

  tail = around[head_size..head_size + tail_size]
  marks = masks.bitmask_x32(k => (tail[k] == '>') | (tail[k] == ' '))
  head_size + (~marks).trailing_zeros().clamp(3, tail_size - 4)
}

// Returns the bytes around a place in a text or a phrase, with zeros past its ends.
fn padded_around(text: [u8], at: Size) -> [u8; head_size + tail_size] {
  claim every k in 0..head_size + tail_size { result[k] == (text.get(at - head_size + k) else 0) }

  var around = [u8(0); head_size + tail_size]
  (head, tail) = (text[..at].last_items(head_size), text[at..].first_items(tail_size))
  around[head_size - head.size..head_size].copy_from(head)
  around[head_size..head_size + tail.size].copy_from(tail)
  around
}

// The signature that's stored for a joint at `at` fits the pattern that's looked up for any phrase
// that crosses it there.
pub proof fn no_crossing_is_ruled_out(text: List<u8>, at: Size, phrase: List<u8>, split: Size) {
  require 0 < split < phrase.size, appears_at(text, phrase, at - split)
  claim pattern_at(phrase, split).fits(signature_at(text, at))

  spec (stored, wanted) = (padded_around(text, at), padded_around(phrase, split))

  agreeing(stored, wanted, split, phrase.size - split)
  prove signature_at(text, at) == signature(stored)
  spec known = known_bits(wanted, split, phrase.size - split)
  prove pattern_at(phrase, split) == Pattern { known, bits: signature(wanted) & known }
}

// The same if the text has some of the phrase's letters as capitals.
pub proof fn no_case_is_ruled_out(text: List<u8>, at: Size, phrase: List<u8>, split: Size) {
  require 0 < split < phrase.size, split <= at <= text.size - phrase.size + split
  require every k, byte in phrase { text[at - split + k].lower_ascii() == byte }
  claim patterns_in_any_case(phrase, split).any(pattern => pattern.fits(signature_at(text, at)))

  spec (stored, wanted) = (padded_around(text, at), padded_around(phrase, split))
  spec (x, y) = (stored.load_le64(head_size - 4), wanted.load_le64(head_size - 4))
  spec mask = near_mask(split, phrase.size - split)
  agreeing_but_for_case(stored, wanted, split, phrase.size - split)
  flipping(x, y, mask, hashes_of(stored))
  spec flipped = (x ^ y) & (case_before | case_after)
  spec known = near_bits(mask)
  prove signature_at(text, at) & known == near_bits(y ^ flipped) & known
  prove pattern_with(phrase, split, flipped)
    == Pattern { known, bits: near_bits(y ^ flipped) & known }
  prove pattern_with(phrase, split, flipped).fits(signature_at(text, at))
  prove flipped == 0
    or flipped == case_before
    or flipped == case_after
    or flipped == case_before | case_after
}

inline fn signature_at(text: [u8], at: Size) -> u64 {
  claim result == signature(padded_around(text, at))

  if head_size <= at <= text.size - tail_size {
    signature(text[at - head_size..at + tail_size])
  } else {
    signature(padded_around(text, at))
  }
}

// Replaces `out` with the table of the joints from `start` to `end`. Returns the most that there
// could have been, for `JointTable.count`, and how many there were.
pub simd fn build(
  edit out: List<u8>,
  text: [u8],
  all_references: [Reference],
  page_starts: [Size],
  start: Size,
  end: Size,
) -> (Size, Size) {
  require end - start <= usual_span

  first = all_references.partition_point(reference => reference.end() < start)
  references = all_references[first..all_references.partition_point(r => r.start < end)]
  most = 2 * references.size + page_starts.size
  count = seam_table.build(edit out, shape_for(most), add => {
    for i, reference in references {
      if references.get(i + prefetch_distance) is some(ahead) {
        text.prefetch(ahead.start - head_size)
        text.prefetch(ahead.end() - head_size)
        text.prefetch(ahead.end() + tail_size)
      }

      if reference.start >= start and (i == 0 or references[i - 1].end() < reference.start) {
        add(signature_at(text, reference.start), reference.start - start)
      }

      if reference.end() < end {
        add(signature_at(text, reference.end()), reference.end() - start)
      }
    }

    for at in page_starts {
      if start <= at < end { add(signature_at(text, at), at - start) }
    }
  })

  (most, count)
}

// A joint at which the phrase may be split after as few as `least` bytes, or as many as `most`.
pub data Candidate { at: Size, least: Size, most: Size }

// Returns, in order, some joints that include all those that an occurrence crosses.
pub fn find(
  pages: Pages,
  edit cache: Cache,
  tables: [JointTable],
  phrase: [u8],
  ignores_case: Bool = false,
) -> List<Candidate> {
  // In a phrase such as "=====…", many splits look the same. They're looked up together.
  var splits = Map<(u64, u64), (Size, Size)>()
  for split in 1..phrase.size {
    patterns = if ignores_case {
      patterns_in_any_case(phrase, split)
    } else {
      [pattern_at(phrase, split)]
    }

    for pattern in patterns {
      splits.get_or_insert((pattern.known, pattern.bits), (split, split)).1 = split
    }
  }

  var found = List<Candidate>(), places = List<Size>()
  for joints in tables {
    table = Table { shape: shape_for(joints.count), address: joints.address }
    for (known, bits), (least, most) in splits {
      pattern = Pattern { known, bits }
      places.clear()
      table.find(pages, edit cache, pattern, table.rows(pages, edit cache, pattern), edit places)
      for place in places {
        found.push(Candidate { at: joints.start + place, least, most })
      }
    }
  }

  found.sort_by_int(candidate => candidate.at)
  found
}

fn pattern_at(phrase: [u8], split: Size) -> Pattern {
  around = padded_around(phrase, split)
  known = known_bits(around, split, phrase.size - split)
  Pattern { known, bits: signature(around) & known }
}

// A capital differs from its small letter in one bit. A signature only has that bit of the two
// bytes next to its joint, and in its hashes. So each case of those two is tried, without the
// hashes.
fn patterns_in_any_case(phrase: [u8], split: Size) -> List<Pattern> {
  [
    pattern_with(phrase, split, 0),
    pattern_with(phrase, split, case_before),
    pattern_with(phrase, split, case_after),
    pattern_with(phrase, split, case_before | case_after),
  ]
}

const case_before = u64(32) << 24
const case_after = u64(32) << 32

// `flipped` is the bits to change in the 4 bytes on each side of the joint.
fn pattern_with(phrase: [u8], split: Size, flipped: u64) -> Pattern {
  near = padded_around(phrase, split).load_le64(head_size - 4) ^ flipped
  known = near_bits(near_mask(split, phrase.size - split))
  Pattern { known, bits: near_bits(near) & known }
}

// Returns the bits of a signature that depend only on this many bytes on each side of its joint.
inline fn known_bits(around: [u8], head: Size, tail: Size) -> u64 {
  var known = near_bits(near_mask(head, tail))
  if head >= head_size - 1 { known |= far_head_bits }
  far_size = head_size + tail - far_tail_at(around)
  if far_size >= 1 { known |= far_byte_bits }
  if far_size >= 2 { known |= far_pair_bits }
  if far_size >= 4 { known |= far_tail_bits }
  known
}

// Returns the bits of the 4 bytes on each side of a joint that the phrase has.
inline fn near_mask(head: Size, tail: Size) -> u64 {
  (~u64(0) <<% (8 * max(4 - head, 0))) & (~u64(0) >> (8 * max(4 - tail, 0)))
}
