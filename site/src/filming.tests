import test_tabs { BrowserTab, TestFile, css, open_tab, role, wait }
import ./gif_file { Movie, play }

with test_tabs

// Each frame takes a test's worker 10 ms.
const long_enough = 3s

fn open_quietly(link: Str) -> BrowserTab {
  tab = open_tab(link)
  tab.set_frame_rate(2)
  tab
}

fn saved_gif(tab: BrowserTab) -> TestFile {
  tab.click("Save GIF")
  wait(long_enough)
  tab.downloads().last() else panic("no file was saved")
}

fn is_one_loop(movie: Movie, width: Int, height: Int, frames: Int, frame_time: Int = 40) {
  expect (movie.width, movie.height, movie.frames.size) == (width, height, frames)
  expect movie.repeats_for_ever and movie.frames.all(frame => frame.duration == frame_time)
}

fn pixels_changed(movie: Movie, from: Int, to: Int) -> Int {
  var changed = 0
  for i, pixel in movie.frames[from].pixels {
    if pixel != movie.frames[to].pixels[i] { changed += 1 }
  }

  changed
}

// The step from the last frame to the first is as large as those on either side of it.
fn has_no_seam(movie: Movie) {
  count = movie.frames.size
  steps = [count - 2, count - 1, 0].map(from => pixels_changed(movie, from, (from + 1) % count))
  [before, seam, after] = steps else panic("there should be three steps")
  expect seam > 5000 and [before, after].all(step => (seam - step).abs() < step / 10)
}

test "the opening machine's GIF is one loop, in its inks, with no seam" {
  set_time_limit(240s)
  file = saved_gif(open_quietly("/"))
  movie = play(file.body)
  expect file.name == "the-patient-trickle-persuader.gif"
  is_one_loop(movie, 780, 650, 100)

  band = 592 * 780
  for i, frame in movie.frames {
    expect [0, 779].all(x => movie.color_at(i, x, 0) == "#f8efdc")
    expect [0, 779].all(x => movie.color_at(i, x, 649) == "#27304f")

    // The caption and its band stand still.
    expect frame.pixels[band..] == movie.frames[0].pixels[band..]
  }

  // The caption is there, and its letters have soft edges.
  expect Set.of(movie.frames[0].pixels[band + 780 * 5..]).size > 5

  has_no_seam(movie)
}

test "a loop of 2.5 seconds gives 50 frames of 50 ms, with no seam, under the usual name" {
  set_time_limit(240s)
  file = saved_gif(open_quietly("/?loop=2.5"))
  movie = play(file.body)
  expect file.name == "the-patient-trickle-persuader.gif"
  is_one_loop(movie, 780, 650, 50, frame_time: 50)
  has_no_seam(movie)
}

test "a GIF has its shape's size, and says so in its name" {
  set_time_limit(240s)
  (shape, width, height) = each(("square", 720, 720), ("tall", 540, 960), ("wide", 960, 540))
  link = "/?parts=scoop-seesaw-wheel&loop=2&crowd=downpour&inks=midnight&no=5&shape={shape}"
  file = saved_gif(open_quietly(link))
  movie = play(file.body)
  expect file.name == "the-patented-trickle-escort-{shape}.gif"
  is_one_loop(movie, width, height, 50)
  for x in [0, width - 1] {
    expect [0, height - 1].map(y => movie.color_at(49, x, y)) == ["#141a38", "#090c20"]
  }
}

test "README.md's example has its caption, and saves both its files" {
  set_time_limit(240s)
  tab = open_quietly(
    "/?parts=scoop-seesaw-wheel&loop=2.5&crowd=mist&inks=midnight&no=5&shape=square"
  )
  expect tab.texts(css(".name, .facts"))
    == ["The Patented Trickle Escort", "No. 5 · 8 drops · once round in 8 loops of 2.5 seconds"]
  is_one_loop(play(saved_gif(tab).body), 720, 720, 50, frame_time: 50)
  tab.click("Save print")
  expect tab.downloads().map(file => file.name)
    == ["the-patented-trickle-escort-square.gif", "the-patented-trickle-escort-square.svg"]
}

fn progress(tab: BrowserTab) -> Int {
  tab.attribute(role(:progressbar), "value")?.to_int() else panic("no progress is shown")
}

test "the file is of the design as it was, however it's being played, and Cancel saves nothing" {
  set_time_limit(240s)
  tab = open_quietly("/")
  plain = saved_gif(tab)

  tab.resize(900, 600, pixel_ratio: 2.0)
  tab.type("Moment in the loop", "1230")
  tab.click("Slow motion")
  tab.click("Zoom in")
  tab.click("Save GIF")
  wait(200ms)
  tab.click("Midnight")
  tab.click("Regrow")
  tab.type("Loop length", "2.5")
  tab.hover(css(".tiles"))
  expect tab.address().contains("inks=midnight") and progress(tab) < 100
  wait(long_enough)
  expect tab.downloads() == [plain, plain]

  tab.click("Save GIF")
  wait(200ms)
  tab.click("Cancel")
  wait(long_enough)
  expect tab.downloads().size == 2 and tab.count(css(".toast")) == 0

  regrown = saved_gif(tab)
  [name] = tab.texts(css(".name")) else panic("there should be one name")
  expect regrown.name == name.lower_ascii().replace(" ", "-") + ".gif"
    and regrown.name != plain.name
  expect play(regrown.body).color_at(0, 0, 0) == "#141a38"
}

test "progress shows while a GIF is made, and pressing again doesn't start another" {
  set_time_limit(120s)
  tab = open_quietly("/?parts=boot-boot-boot&loop=2&crowd=mist")
  expect tab.count(role(:progressbar)) == 0 and tab.is_enabled("Save GIF")
  tab.click("Save GIF")
  expect progress(tab) == 0 and tab.is_disabled("Save GIF")
  wait(260ms)
  expect progress(tab) is 40..=60
  tab.press("enter")
  expect progress(tab) >= 40
  wait(long_enough)
  expect tab.downloads().size == 1
  expect tab.count(role(:progressbar)) == 0 and tab.is_enabled("Save GIF")
}

test "after Cancel, the button has the focus and starts afresh, even in a hidden tab" {
  set_time_limit(120s)
  tab = open_quietly("/?parts=boot-boot-boot&loop=2&crowd=mist")
  tab.click("Save GIF")
  wait(200ms)
  tab.click("Cancel")
  expect tab.is_focused("Save GIF") and tab.count(role(:progressbar)) == 0
  tab.press("enter")
  expect progress(tab) == 0
  tab.hide()
  wait(long_enough)
  [file] = tab.downloads() else panic("there should be one file")
  is_one_loop(play(file.body), 780, 650, 50)
}

test "both files are the same on a laptop and on a phone held sideways" {
  set_time_limit(240s)
  tab = open_quietly("/")
  for (width, height) in [(1366, 768), (844, 390)] {
    tab.resize(width, height)
    tab.click("Save print")
    _ = saved_gif(tab)
  }

  files = tab.downloads()
  expect files.size == 4 and files[..2] == files[2..]
}
