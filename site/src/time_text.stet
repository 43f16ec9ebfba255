// How the page writes a time that's given in milliseconds.

// To a hundredth of a second, as "0.65 s".
pub fn rounded_seconds(time: Int) -> Text { "{(F64(time) / 1000.0).to_fixed(2)} s" }

// As "0.650 s". Nothing is rounded, so each of the timetable's rows adds up.
pub fn exact_seconds(time: Int) -> Text { "{time / 1000}.{(time % 1000).zero_pad(3)} s" }

expect rounded_seconds(650) == "0.65 s" and exact_seconds(12_034) == "12.034 s"
