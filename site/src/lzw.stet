// GIF's kind of LZW compression.
import cursor/low_bits

// The size of a GIF's table of colors, and so every limit on them, follows from this. The busiest
// loop that's been found takes 8.97 MB of the 10 allowed, and one more bit would add about a fifth.
pub const pixel_bits = 6
pub const symbol_count = 1 << pixel_bits
pub type Symbol = u8 where it < symbol_count

// The first codes stand for one pixel each. After these two, each is for a run that's been seen.
const clear_code = symbol_count
const end_code = clear_code + 1
const first_run_code = end_code + 1

// GIF allows no longer code, whatever the size of a pixel.
const most_code_bits = 12
const code_count = 1 << most_code_bits

pub fn compress(pixels: [Symbol]) -> List<u8> {
  require not pixels.is_empty()

  // At `pixel * code_count + run` is the code for that run followed by that pixel, or 0 if it has
  // none.
  var longer_runs = List.filled(symbol_count * code_count, u16(0))
  var next_code = first_run_code
  var out = low_bits.Writer()
  out.put(clear_code, code_bits(next_code))
  var run = Int(pixels[0])
  for pixel in pixels[1..] {
    longer = longer_runs[Int(pixel) * code_count + run]
    if longer != 0 {
      run = longer
      continue
    }

    out.put(run, code_bits(next_code))
    if next_code < code_count {
      longer_runs[Int(pixel) * code_count + run] = u16(next_code)
      next_code += 1
    } else {
      out.put(clear_code, code_bits(next_code))
      longer_runs.fill(0)
      next_code = first_run_code
    }

    run = pixel
  }

  // A reader counts a new code after the last run too, which can make the end code a bit longer.
  out.put(run, code_bits(next_code))
  out.put(end_code, code_bits(next_code + 1))
  out.finish()
}

// A code is written with just enough bits for all those that have been given out.
fn code_bits(next_code: Int) -> Int { min(u32(next_code - 1).bit_width(), most_code_bits) }
