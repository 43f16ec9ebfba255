// GIF's kind of LZW compression, for pixels of six bits each.
import cursor/low_bits

pub const pixel_bits = 6
pub type Symbol = u8 where it < 64

// Codes up to 63 stand for one pixel. After these two, each stands for a run that's been seen.
const clear_code = 64
const end_code = 65
const first_run_code = 66
const code_count = 4096

pub fn compress(pixels: [Symbol]) -> List<u8> {
  require not pixels.is_empty()

  // At `pixel * code_count + run` is the code for that run followed by that pixel, or 0 if it has
  // none.
  var longer_runs = List.filled(64 * code_count, u16(0))
  var next_code = first_run_code
  var out = low_bits.Writer()
  out.put(clear_code, code_bits(next_code))
  var run = Int(pixels[0])
  for pixel in pixels[1..] {
    longer = longer_runs[Int(pixel) * code_count + run]
    if longer != 0 {
      run = longer
      continue
    }

    out.put(run, code_bits(next_code))
    if next_code < code_count {
      longer_runs[Int(pixel) * code_count + run] = u16(next_code)
      next_code += 1
    } else {
      out.put(clear_code, code_bits(next_code))
      longer_runs.fill(0)
      next_code = first_run_code
    }

    run = pixel
  }

  // A reader counts a new code after the last run too, which can make the end code a bit longer.
  out.put(run, code_bits(next_code))
  out.put(end_code, code_bits(next_code + 1))
  out.finish()
}

// A code is written with just enough bits for all those that have been given out.
table code_bits(next_code: Int) -> Int {
  0..=128     => 7
  129..=256   => 8
  257..=512   => 9
  513..=1024  => 10
  1025..=2048 => 11
  else        => 12
}
