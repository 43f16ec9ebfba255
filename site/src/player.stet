// The machine's clock. Everything that moves is worked out from this one number.
pub var now = 0

task run {
  var last_frame = await next_frame()
  loop {
    frame = await next_frame()

    // A hidden tab gets no frames, so a long gap counts as a short one.
    @now += min(frame - last_frame, 250)
    last_frame = frame
  }
}

fn next_frame() -> Int { (await Window.next_frame()).round().to_int_clamped() }
