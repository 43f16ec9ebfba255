// How long a loop lasts, and the one way that it's written: in the control, the caption and a link.
import ./timetable { beat }

// From 2 seconds to 8. A loop is a whole number of beats, so it goes in half seconds.
pub type LoopBeats = Int where 4 <= it <= 16
pub data LoopLength { beats: LoopBeats }

pub fn LoopLength.whole(seconds: Int) -> LoopLength {
  require 2 <= seconds <= 8

  LoopLength { beats: 2 * seconds }
}

pub fn LoopLength.time(self) -> Int { @beats * beat }
pub fn LoopLength.whole_seconds(self) -> Int { @beats / 2 }
pub fn LoopLength.is_whole(self) -> Bool { @beats % 2 == 0 }

// In seconds, as "2.5" or "3".
pub fn LoopLength.text(self) -> Text {
  if @is_whole() { "{@whole_seconds()}" } else { "{@whole_seconds()}.5" }
}

// A whole number may be spelled in any way that links have always allowed, such as "03". A half has
// to be just as `text` writes it.
pub fn LoopLength.read(text: Str) -> LoopLength? {
  if text.to_int() is some(seconds) and 2 <= seconds <= 8 { return LoopLength.whole(seconds) }
  for beats in 5..=15 by 2 {
    if text == LoopLength { beats }.text() { return LoopLength { beats } }
  }

  none
}
