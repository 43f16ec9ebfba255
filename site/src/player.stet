// The machine's clock. Everything that moves is worked out from `now`, in milliseconds.

// Someone who has asked their device for less motion gets a still print until they press Play.
pub var is_playing = not Window.matches_media("(prefers-reduced-motion: reduce)")
pub var is_slow = false

var elapsed = 0.0
pub live now = @elapsed.to_int_clamped()

task run {
  run while @is_playing

  var last_frame = await Window.next_frame()
  loop {
    frame = await Window.next_frame()

    // A hidden tab gets no frames, so a long gap counts as a short one.
    @elapsed += min(frame - last_frame, 250.0) * if @is_slow { 0.25 } else { 1.0 }
    last_frame = frame
  }
}

pub fn toggle_playing() { @is_playing = not @is_playing }
pub fn toggle_slow() { @is_slow = not @is_slow }

pub fn stop_at(time: Int) {
  @is_playing = false
  @elapsed = F64(time)
}
