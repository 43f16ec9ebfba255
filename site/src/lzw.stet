// GIF's kind of LZW compression, for pixels of one byte each.
import cursor/low_bits

pub const pixel_bits = 8

// Codes up to 255 stand for one pixel. After these two, each stands for a run that's been seen.
const clear_code = 256
const end_code = 257
const first_run_code = 258
const code_count = 4096

pub fn compress(pixels: [u8]) -> List<u8> {
  require not pixels.is_empty()

  // At `run * 256 + pixel` is the code for that run followed by that pixel, or 0 if it has none.
  var longer_runs = List.filled(code_count * 256, u16(0))
  var next_code = first_run_code
  var out = low_bits.Writer()
  out.put(clear_code, code_bits(next_code))
  var run = Int(pixels[0])
  for pixel in pixels[1..] {
    longer = longer_runs[run * 256 + pixel]
    if longer != 0 {
      run = longer
      continue
    }

    out.put(run, code_bits(next_code))
    if next_code < code_count {
      longer_runs[run * 256 + pixel] = u16(next_code)
      next_code += 1
    } else {
      out.put(clear_code, code_bits(next_code))
      longer_runs.fill(0)
      next_code = first_run_code
    }

    run = pixel
  }

  // A reader counts a new code after the last run too, which can make the end code a bit longer.
  out.put(run, code_bits(next_code))
  out.put(end_code, code_bits(next_code + 1))
  out.finish()
}

// A code is written with just enough bits for all those that have been given out.
table code_bits(next_code: Int) -> Int {
  0..=512     => 9
  513..=1024  => 10
  1025..=2048 => 11
  else        => 12
}
