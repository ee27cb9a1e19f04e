import random

test "each window is found where it first appears, as the table grows" {
  var rng = random.new(1)
  half = List.filled_by(3000, _ => u8(rng.below(256)))
  text = half + half
  var windows = Windows.new()
  for at in 0..=text.size - window_size {
    expect windows.find(text, at) == if at < half.size { none } else { some(at - half.size) }
    windows.add(text, at)
  }
}
