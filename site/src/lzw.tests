import random
import ./gif_file { decompress }

// The codes are clear, 7, the new run of two 7s, 7 and end, in nine bits each.
expect compress([7, 7, 7, 7]) == [0x00, 0x0f, 0x08, 0x3c, 0x10, 0x10]

fn noise(size: Size, colors: Int, seed: Int) -> List<u8> {
  var rng = random.new(seed), pixels = List<u8>()
  for _ in 0..size { pixels.push(u8(rng.below(colors))) }
  pixels
}

test "pixels come back as they went in" (first: u8, more: List<u8>) {
  pixels = [first][..] + more
  expect decompress(compress(pixels)) == pixels
}

test "so do enough to use up the codes several times, whether they're flat or noisy" {
  pixels = noise(60_000, each(1, 2, 16, 256), 1)
  expect decompress(compress(pixels)) == pixels
}

// Noise takes about one code for each pixel.
test "the pixels may end just as the codes get longer, or run out" {
  pixels = noise(4100, 256, 2)
  codes = each(254, 766, 1790, 3838)
  for size in codes - 5..codes + codes / 20 {
    expect decompress(compress(pixels[..size])) == pixels[..size]
  }
}
