import random

test "each window is found where it first appears, as the table grows" {
  var rng = random.new(1)
  half = List.filled_by(3000, _ => u8(rng.below(256)))
  text = half + half
  var windows = Windows.new(0), samples = NewSamples.new()
  for start in 0..=text.size - window_size by 100 {
    for at in start..min(start + 100, text.size - window_size + 1) {
      code = windows.key.hash(text, at)
      expect windows.find(text, code, at)
        == if at < half.size { none } else { some(at - half.size) }
      expect at < half.size or windows.may_have(code)
      samples.push(Sample { code, at })
    }

    windows.add(text, samples, text.size)
    samples.clear()
  }
}

// A sender can read this code, and try it as often as they like.
test "windows that were chosen to crowd one table are spread out in the next" (seed: u16) {
  (text_size, window_count) = (1 << 12, 100)
  tried = Windows.new(text_size)
  var rng = random.new(u64(seed)), text = List<u8>()
  target = rng.below(tried.buckets.size)
  while text.size < window_count * window_size {
    window = List.filled_by(window_size, _ => u8(rng.below(256)))
    if home(tried.key.hash(window, 0), tried.buckets.size) == target { text.extend(window) }
  }

  expect_spread(text, Windows.new(text_size))
}

// The table has room for several times these windows, so hardly a bucket should overflow.
fn expect_spread(text: [u8], take windows: Windows) {
  var samples = NewSamples.new()
  for at in 0..text.size by window_size {
    samples.push(Sample { code: windows.key.hash(text, at), at })
  }

  windows.add(text, samples, text.size)
  expect windows.buckets.count(bucket => bucket.overflow != 0) <= 2
}
