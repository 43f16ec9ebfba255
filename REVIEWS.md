# Reviews

## 2027-01-08, of ac2bba8

### Bugs

**1. On a laptop, the timetable cuts off the name of the part that a cup hangs over.**

- **Input.** Open the page with no fields, in a window of 1366 × 768, and read the timetable's row "1. Scoop".
- **Right answer.** It ends "A waiting cup over 2. Bucket wheel". README.md says that the timetable "names the part that it hangs over", and the owner asked for those words because the row was confusing without them (the ticket in 2c79471).
- **What it did.** It shows "A waiting cup over 2…". Resting the pointer on it shows no more. At 1024 × 768 it's "A waiting cup …", with neither number nor name, and even at 1920 × 1080 it's "A waiting cup over 2. Bucket …". It's also cut at 1280 × 1000 and 1440 × 900, and was whole only at 390 × 844 and 2560 × 1440.
- **It can read as the wrong part.** At 1366 × 768, open `?parts=scoop-wheel-seesaw-screw-umbrella-boot-scoop-wheel-seesaw-screw-umbrella-boot&loop=8&no=2`. All six cups' rows are cut, and "10. Screw" ends "A waiting cup over 1…", for a cup that's over 11. Umbrella.

### For the owner to decide

- **The address can be up to half a second behind the page.** That happens after about 50 changes in 7 seconds, as when Loop length is dragged to and fro for 5 seconds. README.md says that the control, the caption and the link always agree. When a script pressed Copy link in that gap, it got `loop=3` while the page said 7 seconds. When it chose Midnight and then Mist in the gap, one Back undid both. The address always caught up, and a person would have to be very quick, so I haven't counted it as a bug.
- **Past No. 20, the opening parts don't always span two thirds of the print.** By the tests' measure they miss at 138 of the 9,999 numbers in Square, 61 in Tall and none in Wide. The worst is `?shape=square&no=3504`, at 44% of the height. Only 1 to 20 were promised, and Regrow gives another.

### What was tried, and found sound

- **Layouts,** with the program's modules built as a native tool. About 400,000 were grown, and none panicked. They include every number for the opening parts and for three of each kind in every shape, and for twelve umbrellas, boots or scoops in Tall. On 91,897 random designs of every length, watched every 17 ms, no drop jumped, met another, flipped its tail or left the print.
- **The proved timing, on the built page in Chromium,** at all 13 lengths in all 4 shapes. The drops are drawn the same after 1, 2 and a million loops, the caption counts them rightly, and the timetable's rows add up to whole loops.
- **Controls.** Back and Forward round a run of presses, Back with a part's menu open or a part lifted, dragging and removing a part, changing the length while paused at the loop's end, full screen, a phone's screen and an emulated pinch. Sound starts its notes on the beat, but I didn't listen.
- **Links** that are cut short, badly escaped or out of range, or that repeat a field.
- **Saved files.** Four saved prints were looked at. A GIF has the same bytes after a double press, changes to the design partway through, or five cancels. Four busy GIFs took at most 8.5 MB and 14 seconds.

No browser but Chromium was tried.

## 2027-01-08, a second review, of f65e2de

This one looked where the review above didn't, and **found no new bug.** The code hasn't changed since then, so that review's bug is still open.

### For the owner to decide

- **On a slow device, a busy GIF can take over 30 seconds.** With Chromium's processor slowed four times, to stand in for a phone, twelve bucket wheels with `loop=8&crowd=downpour&no=5&shape=tall` took 39 seconds, against 12 at full speed. The file was the same, and the opening machine took 16. README.md promises under 30 and names no device, though it says that the time is only measured.
- **On a phone held sideways, the print is taller than the window.** At 844 × 390 it's about 510 pixels tall, so the whole machine can't be seen at once by scrolling.
- **On the narrowest phones, the tiles' names run into each other.** At 320 × 568, with bucket wheels as parts 10 to 12, each one's number is printed over the end of the name before it.
- **Some artwork overlaps a little, besides the duck.** A cup's flap opens behind the screw or the scoop below it. Now and then, gears run into other gears or behind a part, a tulip touches the lift's shelf, or a scoop's weight clips the shelf above it.

### What was tried, and found sound

- **A search for a GIF over 10 MB.** 60,000 designs, most of them full of wheels, were ranked by how much moves, and the busiest were saved. The largest is 8.97 MB, for seven bucket wheels with `loop=8&crowd=downpour&inks=blueprint&no=7664&shape=tall`. That's more than the 8.5 MB that README.md and test/largest_gifs.mjs know of, but within the limit.
- **GIFs in another reader.** Go's decoder read 52, one for each length in each shape. Each has the right size, lasts exactly one loop, and changes about as many pixels at its seam as between other frames. One that was made in a hidden tab had the usual bytes.
- **Saved prints, pixel by pixel.** 150 random ones were played in Chromium, and compared across their seam and with the page at a random moment. None has a seam. The largest difference from the page is a boot in mid-kick, a few pixels out between two of the file's frames.
- **The page against native code,** which is what most tests run. 1,500 designs have the same frame, parts, cups, scenery and count of drops in both. None took the page a second to grow, and its memory stayed level over 400 changes.
- **Drawn shapes against each other,** on 2,064 random machines at nine moments each. No chute touches another, or a part that it doesn't join.
- **Touch:** scrolling from the print and from a tile, a part's menu, and moving a part by a long press.
- **Keys and mouse:** filling and emptying the machine, double-clicking in a menu, Tab or Surprise me with a part lifted, reloading in a run of presses, leaving the page and coming back, and zoom with full screen.
- **Settings:** dark mode, forced colors and reduced motion. The busiest machine's sound peaks at about a quarter of full scale, so it doesn't clip.

Again, no browser but Chromium was tried, touch was emulated, and nobody listened to the sound.
