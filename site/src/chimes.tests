import test_tabs { open_tab, wait }
import ./helpers { small }

type SilentSpeaker {}

SilentSpeaker is Speaker {
  fn plink(self, _frequency: F64, _seconds_from_now: F64) {}
}

with test_tabs, Speaker = SilentSpeaker {}

test "each part sounds once for each drop, and only while the sound is on and the print is moving" {
  tab = open_tab(small)
  tab.set_frame_rate(10)
  wait(1s)
  expect Speaker.plink.calls.is_empty()

  // In a loop of 4 seconds, the lift and three parts each take three drops.
  tab.type("Moment in the loop", "200")
  tab.click("Sound")
  tab.click("Play")
  wait(4100ms)
  pitches = Speaker.plink.calls.map(call => call.args.frequency.round().to_int_clamped())
  expect pitches.sorted() == [196, 196, 196, 440, 440, 440, 784, 784, 784, 1319, 1319, 1319]

  tab.click(each("Pause", "Sound"))
  wait(2s)
  expect Speaker.plink.calls.size == 12
}
