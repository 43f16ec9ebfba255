// Makes a GIF of the machine that's on show, and saves it.
import browser
import tasks
import worker
import widgets/toasts
import ./camera
import ./design { Design }
import ./film { Film }
import ./machine { Machine }
import ./workshop

pub var percent_done = 0

pub action save_gif() {
  skip if running

  // The controls go on working meanwhile, so it keeps its own copies.
  (design, machine) = (copy workshop.chosen, copy workshop.built)
  @percent_done = 0

  // A browser may throw at any of its calls, as when it's short of memory, and that's a panic.
  made = await tasks.isolated(() => await make_gif(design, machine)) catch _ { none }
  if made is some(file) {
    Files.download(File([Uint8Array(file)], design.file_name("gif"), type: "image/gif"))
  } else {
    toasts.show("This browser couldn’t make the GIF.", kind: :error)
  }
}

pub live is_busy = save_gif.running

pub fn cancel() { save_gif.stop() }

// A worker packs each frame, which leaves the page free for a while. Unlike a timer or an animation
// frame, it isn't held up when the tab is hidden.
fn make_gif(design: Design, machine: Machine) -> List<u8>? {
  lens = try camera.aimed_at(design, machine)
  (shape, palette, length) = (design.shape, design.palette, design.length)
  sample = try lens.shoot(0)
  var reel = try await worker.keep(() => Film(shape, palette, length, sample))
  moments = film.moments(length)
  for i, now in moments {
    painted = try lens.shoot(now)
    await reel.run((edit it) => it.add_frame(painted))
    @percent_done = 100 * (i + 1) / moments.size
  }

  await reel.run(it => it.file())
}
