// The shapes that a print comes in. The landscape and the caption are drawn on a sheet, which is
// scaled to cover the print whatever the size of the machine.
//
// A new shape needs a row here and a plot in layout.stet. If it's narrower than Classic, it also
// has to be named beside Square and Tall in style.css.
pub table PrintShape | label: Str | proportions: Str | sheet_width: F64 | sheet_height: F64
    | gif_width: u16 | gif_height: u16 {
  classic | "Classic" | "6:5"  | 1200 | 1000 | 780 | 650
  square  | "Square"  | "1:1"  | 1000 | 1000 | 720 | 720
  tall    | "Tall"    | "9:16" | 720  | 1280 | 540 | 960
  wide    | "Wide"    | "16:9" | 1280 | 720  | 960 | 540
}

// The caption's band runs along the foot of every sheet.
const band_height = 90.0

// How many times as wide as it's tall.
pub fn PrintShape.ratio(self) -> F64 { @sheet_width / @sheet_height }

// How far down the sheet the band begins.
pub fn PrintShape.ground(self) -> F64 { @sheet_height - band_height }

// Three rules fit a machine to its print: it spans two thirds of it each way, its scenery stays on
// it, and no cloud is wider than a plank. Classic's links are older than those rules, and have to
// go on drawing the same machines.
pub fn PrintShape.has_fitting_rules(self) -> Bool { self != :classic }

// What a link and a saved file's name call the shape. Classic goes without saying.
pub fn PrintShape.written_name(self) -> Str? {
  if self == :classic { none } else { @name }
}
