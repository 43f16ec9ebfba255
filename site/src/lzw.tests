import random
import ./gif_file { decompress }

// The codes are clear, 7, the new run of two 7s, 7 and end, in seven bits each.
expect compress([7, 7, 7, 7]) == [0xc0, 0x83, 0xf0, 0x10, 0x04]

fn noise(size: Size, colors: Int, seed: Int) -> List<Symbol> {
  var rng = random.new(seed), pixels = List<Symbol>()
  for _ in 0..size { pixels.push(Symbol(rng.below(colors))) }
  pixels
}

test "pixels come back as they went in" (first: Symbol, more: List<Symbol>) {
  pixels: List<Symbol> = [first][..] + more
  expect decompress(compress(pixels)) == pixels
}

test "so do enough to use up the codes several times, whether they're flat or noisy" {
  pixels = noise(60_000, each(1, 2, 16, 64), 1)
  expect decompress(compress(pixels)) == pixels
}

// These pixels use up the codes, so every length of code is tried at the end of the data.
test "the pixels may end just as the codes get longer, or run out" {
  pixels = noise(6000, 64, 2)
  from = each(0..60) * 100
  for size in from + 1..=from + 100 {
    expect decompress(compress(pixels[..size])) == pixels[..size]
  }
}
