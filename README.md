# The Endless Drizzle Machine

Pick some scoops, seesaws, bucket wheels, screws, umbrellas and boots, and the page assembles an absurd machine whose drops loop perfectly. You can watch it as a moving print, share it by a link, or save its loop as a GIF or an SVG file.

The page is HTML and SVG, written in Stet. Stet's pages are experimental, and this one has been tried only in Chromium.

## Running it

    stet run --watch    # serves the page, and needs Node 22.15 or later
    stet test           # the page tests need Chromium, and --scripts adds those in test/
    stet prove
    stet release        # writes the site to site/dist

While the first of those is running, open this link:

    http://127.0.0.1:8080/?parts=scoop-seesaw-wheel&loop=2.5&crowd=mist&inks=midnight&no=5&shape=square

The caption reads "The Patented Trickle Escort" and "No. 5 · 8 drops · once round in 8 loops of 2.5 seconds". Press Save GIF to get the-patented-trickle-escort-square.gif, or Save print to get the-patented-trickle-escort-square.svg.

## Choosing a machine

- **Parts** are added from the shelf. Press a part's tile to swap or remove it, or drag the dots in its corner to move it. Any of those regrows the machine, which always has a lift to take the drops back up. A part that's moved by the keys keeps the focus.
- **Regrow** lays the same parts out another way, by changing only the machine's number.
- **Surprise me** picks everything but the shape at random, with a whole length from 3 to 8 seconds.
- **Loop length** leaves the parts where they are. Chutes grow dips and loops, and cups come and go, so that the journey takes as few loops as it can. The control, the caption and a copied link always give the same length.
- **Crowding** sets how many drops each loop has, and how many gears, clouds and tulips fill the gaps. The fullest loop has a drop for each whole second, and an extra half second adds none. So in a short loop some steps add only scenery: 2 or 2.5 seconds has 1, 1, 2 and 2 drops, and 3 seconds has 1, 2, 3 and 3.
- **Inks** recolors the print. The first drop of each loop has its own color.
- **Shape** regrows the machine to suit a print of another shape, and keeps its name and every other choice. No other control changes the shape.

Under the print you can pause, slide through the loop, slow it down, turn on sound or fill the screen. If the browser refuses full screen, the page says so and goes on running. Pinch or double-click the print to zoom. A tab that's been hidden goes on from about where it was.

The timetable has a row for each part. It lists a waiting cup on the row of the trip that it lengthens, and names the part that it hangs over. The parts' numbers show on the print while the pointer is over a tile or the timetable.

## Links

The design is kept in the address, so a link shares it.

| Field | What it may hold | Its usual value |
|-|-|-|
| `parts` | 3 to 12 of `scoop`, `seesaw`, `wheel`, `screw`, `umbrella` and `boot`, joined by hyphens | `scoop-wheel-seesaw-screw-umbrella-boot` |
| `loop` | 2 to 8 seconds in steps of half a second, written as `2.5` or `3` | `4` |
| `crowd` | `mist`, `drizzle`, `shower` or `downpour` | `shower` |
| `inks` | `fairground`, `midnight`, `blueprint` or `sherbet` | `fairground` |
| `no` | The machine's number, from 1 to 9999 | `5` |
| `shape` | `classic`, `square`, `tall` or `wide` | `classic`, which the page leaves out of its links |

Each field is checked as it's read, and one that's missing or can't be used gets its usual value. That includes a length such as `2.50`, `2,5` or `3.0`. Unknown parts are left out before the rest are counted, and if a field is repeated, the first counts.

**A link goes on drawing the same machine,** with the same name, layout, timing and scenery. One with a whole length also goes on saving the same files. recorded.tests has answers for nearly 600 links, for what Surprise me picks, and for the usual machine's saved print at each whole length. They must never be recorded again to suit a change. A new way of growing machines needs a new field in the link.

**Back undoes a change,** and choosing what's already chosen isn't one. A drag or a run of presses on Loop length is undone as a whole, and the run lasts until the pointer is pressed or something else is chosen. After a flurry of changes, such as several seconds of dragging, the address bar may take half a second to catch up, and Back may undo the changes made in that time together.

**Copy link** always gives the design that's on the page when it's pressed. If the browser refuses the clipboard, the page says so.

## Saving the loop

A saved file is named after its machine, and except in Classic the name ends in its shape.

**Save print** gives an SVG file that shows what the page does, and keeps moving when it's opened in a browser. It has a frame every 25 ms, and goes straight from one to the next.

**Save GIF** gives one loop, which repeats for ever.

- It starts at 0.00 s, and stops one frame before the loop ends. Every frame lasts 40 ms if the loop is a whole number of seconds, and otherwise 50 ms, so that equal frames fill the loop.
- It shows the whole print with its caption, and without the parts' numbers. Its edges are smooth.
- It's of the design as it was when the button was pressed. Pause, the slider, slow motion, zoom, the window, the screen and the device's speed make no difference to its bytes, though the browser and its typefaces may.
- It's under 10 MB, and takes under 30 seconds to make on an ordinary computer. A slower device takes longer.
- One is made at a time. Meanwhile the page shows progress and offers Cancel, and the controls go on working.
- Cancel saves nothing. If the browser can't make the file, the page says so and saves nothing. After either, the button works again. One pixel of each frame is checked as it's made, in case the browser gives back a blank canvas.

## The print

| Shape | Ratio | Its GIF, in pixels |
|-|-|-|
| Classic | 6:5 | 780 × 650 |
| Square | 1:1 | 720 × 720 |
| Tall | 9:16 | 540 × 960 |
| Wide | 16:9 | 960 × 540 |

- A machine has the chosen parts in order, closes its circuit and fits its print. No route crosses another, or passes through the lift or a part that it doesn't join.
- The landscape fills every shape, and the caption fits it, even with the longest name.
- Except in Classic, the scenery stays on the print, no cloud is wider than a seesaw's plank, and the usual six parts span two thirds of the print each way at every number from 1 to 20. Some higher numbers span less. Some machines, such as twelve seesaws in Wide, only fit their shape, with landscape in the room that's left.
- A seesaw's duck may pass in front of a waiting cup that hangs above it, and some other artwork overlaps a little.

### Small windows

These hold in any window that's at least 320 pixels wide.

- Nothing scrolls sideways. The timetable's headings and cells are whole, and a tile's number and name stay within its width without getting smaller. They all wrap if they have to, and no word is printed over another.
- Up to 768 pixels wide, each row of the timetable is a card, with its part as the title and the other five headings beside their cells.
- The whole print can be scrolled into view, with its caption and in every shape, if the window is at least 300 tall. It keeps its proportions, and shrinks for that only until it and its mat fit. It never has to in a window that's 600 tall or more, or where it stays in view over the controls, as it does on an upright phone. An upright window as low as 320 × 480 isn't laid out like that, so there a Tall print does shrink.

## What is proved

**The timing is proved** for every machine in every shape at every moment, short of the clock overflowing. Times are in whole milliseconds.

- The circuit takes a whole number of loops, of the length that was asked for.
- After one loop, each drop's place has been taken by its twin, which is the drop that set off one loop after it.
- Two drops are listed for drawing in the same order as their twins, unless they're a whole number of loops apart.
- The count of drops never changes. Each is always somewhere in the circuit, and goes round it without skipping.
- Each drop is at least a second behind the one in front, though they may queue in a cup. No scoop, seesaw, umbrella or boot holds two at once.
- A part holds each drop from when it arrives until the part's fixed delay is up, and at no other time.
- Parts take drops on a half-second beat. A stroke, such as a scoop's swing, is due whenever a drop arrives and only then, and has a full second before the next.
- From each part, a drop flies along an arc, rolls down a chute and falls, in that order. The timetable allows just the time for each.
- A drop that would be early loses exactly that much time. It gets a longer chute for less than 0.8 s, and otherwise a waiting cup, which holds it back for less than 2.5 s.

**Writing a loop length is proved.** Each is written as its seconds, and reads back as itself. A half is understood only if it's written just so, and no other number is taken for a whole length.

**Three steps of making a GIF are proved.**

- The moments for its frames are as given above, and leave no seam. Every drop moves on by one frame's time from each to the next, and from the last back to the first, where the drop one loop ahead stands in for it.
- Its colors include every ink, and each painted pixel gets the nearest of them. So a flat area that's painted in an ink keeps exactly that ink, and a pixel that's painted the same in two frames doesn't flicker.
- A frame's changes, laid over the frame before, give exactly the new frame.

## What is only tested

Every other rule in this file is only tested. That includes the rest of making a GIF: reading the inks' hex codes, painting the frames, joining the proved steps up, compressing the changes, and writing the file with its frames' durations.

The proofs are about when things happen, and not about the picture. So these rules are only tested too, mostly on generated machines in every shape.

- A layout is found, and its paths join up. The search is bounded and panics if it finds nothing, which no design that's been tried has made it do.
- Drops move smoothly and never run into each other. A drop's tail trails behind it, and turns by less than 45 degrees from one frame to the next.
- Each dotted arc, rail, bowl, plank, bucket and blade is drawn where its drop is. A bucket tips as it lets go, a drop leaves the plank at its end, and the lift's pulleys turn with its chain.
- A chute really is longer by the time that it has to use up. A cup opens for its drop, and is shut whenever a drop rests on its flap.
- No piece of a part, a cup or the scenery jumps, even after years of running.
- The whole picture looks the same after one loop, on the page and in a saved file. Drops are drawn in the order that they're listed, so two that overlap do so the same way round in every loop.

Some things are checked less than that.

- A GIF's size and time are only measured. The largest that a search of 60,000 designs found takes 8.97 MB. The slowest that was timed takes 15 seconds on a computer with no graphics card, and 40 to 60 with its processor slowed eight times.
- The address bar's half second was only measured, and the caption's fit is tested in just one serif typeface.
- The sound's notes and their times are tested, but nobody has listened to them.
- Neither pinching nor a real phone has been tried, and the rest of the parts' artwork was only checked by eye.

## The code

The program and its tests are in site/src. The scripts in test/ try the built site in ways that a page test can't.

| Job | Files |
|-|-|
| Timing, with its claims | loop_length, timetable, drizzle, machine and promises |
| Parts, each with its movement and its drawing | parts/, station, chute and cup |
| Layout | print_shape, route, branch, plot and layout, on geometry and motion |
| The picture, as plain values | figure, inks, scene, backdrop, scenery and trimmings |
| What's made from it | picture for the page, poster for the saved print, and tune for the sound |
| The GIF | camera paints a frame, and film packs it in a worker, with blends, gif and lzw |
| State | design, workshop, player, chimes and filming |
| Controls | app, controls, parts_tray, toolbar and timetable_view, with time_text |
| Tests with no module of their own | recorded keeps old links and files, and windows tries sizes of window |
| For the tests | helpers is shared, and svg_file and gif_file play saved files |

The page, the saved print and the GIF each have their own drawing code, because the tests compare them with each other.

The page uses Stet's look, icons, menus, tooltips, toasts, sortable, zoomable and data_table. It leaves extra/undo, since the browser's history does that job, and widgets/shortcuts, since it has no keys but its controls' own. A GIF's progress is a plain `<progress>`, since a toast can't hold one and goes away by itself. The saved print is written as text, because `Html` doesn't accept an animation's values. The GIF is written here too, because this copy of Stet has no library for it.
