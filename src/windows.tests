import random

test "each window is found where it first appears, as the table grows" {
  var rng = random.new(1)
  half = List.filled_by(3000, _ => u8(rng.below(256)))
  text = half + half
  var windows = Windows.new(0), samples = NewSamples.new()
  for start in 0..=text.size - window_size by 100 {
    for at in start..min(start + 100, text.size - window_size + 1) {
      code = hash(text, at)
      expect windows.find(text, code, at)
        == if at < half.size { none } else { some(at - half.size) }
      expect at < half.size or windows.may_have(code)
      samples.push(Sample { code, at })
    }

    windows.add(text, samples, text.size)
    samples.clear()
  }
}
