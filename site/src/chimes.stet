// Plays the machine's tune, once someone has asked for sound.
import browser
import ./player
import ./tune
import ./workshop

pub var is_on = false

// A browser allows sound only after a press, so this is made when sound is first turned on.
var audio: AudioContext? = none

pub fn toggle() {
  if @audio is none and window.supports("AudioContext") { @audio = AudioContext() }
  @is_on = not @is_on
}

task listen {
  run while @is_on and player.is_playing

  var heard_until = player.now
  loop {
    _ = await Window.next_frame()
    for i, note in tune.notes(workshop.built.drizzle, heard_until, player.now) {
      // Notes that share a beat are strummed.
      Speaker.plink(note, 0.035 * F64(i))
    }

    heard_until = player.now
  }
}

// This is a port so that a test can listen.
pub port Speaker {
  plink(frequency: F64, seconds_from_now: F64)
}

pub data BrowserSpeaker {}

pub BrowserSpeaker is Speaker {
  fn plink(self, frequency: F64, seconds_from_now: F64) { drip(frequency, seconds_from_now) }
}

// The pitch slides up at the start, as a real drip's does.
fn drip(frequency: F64, seconds_from_now: F64) {
  context = @audio else return
  start = context.current_time + seconds_from_now
  tone = OscillatorNode(context, type: :sine)
  tone.frequency.set_value_at_time(frequency * 0.7, start)
  tone.frequency.exponential_ramp_to_value_at_time(frequency, start + 0.025)
  volume = GainNode(context, gain: 0)
  volume.gain.set_value_at_time(0, start)
  volume.gain.linear_ramp_to_value_at_time(0.09, start + 0.006)
  volume.gain.exponential_ramp_to_value_at_time(0.0005, start + 0.7)
  tone.connect(volume)
  volume.connect(context.destination)
  tone.start(start)
  tone.stop(start + 0.7)
}
