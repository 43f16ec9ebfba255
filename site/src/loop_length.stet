// How long a loop lasts, and the one way that it's written: in the control, the caption and a link.
import ./timetable { beat }

// From 2 seconds to 8. A loop is a whole number of beats, so it goes in half seconds.
pub type LoopBeats = Int where 4 <= it <= 16
pub data LoopLength { beats: LoopBeats }

pub fn LoopLength.whole(seconds: Int) -> LoopLength {
  require 2 <= seconds <= 8
  claim result.time() == seconds * 1000

  LoopLength { beats: 2 * seconds }
}

pub fn LoopLength.time(self) -> Int {
  claim 2000 <= result <= 8000 and result % 500 == 0

  @beats * beat
}

pub fn LoopLength.whole_seconds(self) -> Int { @beats / 2 }
pub fn LoopLength.is_whole(self) -> Bool { @beats % 2 == 0 }

// In seconds, as "2.5" or "3".
pub fn LoopLength.text(self) -> Text {
  claim result == "{@time() / 1000}" + if @time() % 1000 == 0 { "" } else { ".5" }

  if @is_whole() { "{@whole_seconds()}" } else { "{@whole_seconds()}.5" }
}

// A whole number may be spelled in any way that links have always allowed, such as "03". A half has
// to be just as `text` writes it.
pub fn LoopLength.read(text: Str) -> LoopLength? {
  // Every length reads back as itself, and nothing else is taken for one.
  claim every length: LoopLength {
    if text == length.text() { result == length }
  }

  claim if result is some(length) {
    if length.is_whole() { text.to_int() == length.time() / 1000 } else { text == length.text() }
  }

  if text.to_int() is some(seconds) and 2 <= seconds <= 8 { return LoopLength.whole(seconds) }
  for beats in 5..=15 by 2 {
    if text == LoopLength { beats }.text() { return LoopLength { beats } }
  }

  none
}
