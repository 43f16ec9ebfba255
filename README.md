# The Endless Drizzle Machine

Pick some scoops, seesaws, bucket wheels, screws, umbrellas and boots, and the page assembles an absurd machine whose drops loop perfectly. It's HTML and SVG, written in Stet. Stet's pages are experimental, and this one has been tried only in Chromium.

    stet run --watch    # serves the page, and needs Node 22.15 or later
    stet test           # the page tests need Chromium, and --scripts adds those in test/
    stet prove
    stet release        # writes the site to site/dist

## Using it

- **Parts.** A machine has 3 to 12, and a lift that takes the drops back up. Press a part's tile to swap or remove it, or drag the dots in its corner to move it. Any of those regrows the machine. Regrow lays the same parts out another way.
- **Loop length** is 2 to 8 seconds, in steps of half a second. The parts stay where they are, while chutes grow dips and loops, and cups come and go, so that the journey takes as few loops as it can. The first drop of each loop has its own color.
- **Crowding** sets how many drops each loop has, up to one a second, and how many gears, clouds and tulips fill the gaps.
- **Shape** regrows the machine to suit a print of another shape, and keeps its parts, number, name, loop length, crowding and inks. Every other control keeps the shape, including Surprise me.
- **Under the print,** you can pause, slide through the loop, slow it down, turn on sound, or save the print. Save print gives an SVG file that keeps moving when it's opened in a browser, and Save GIF gives a loop to post. Pinch or double-click the print to zoom.
- **The timetable** lists a waiting cup on the row of the trip that it lengthens, and names the part that it hangs over.

The design is kept in the address, so a link shares it and Back undoes a change. Copy link always gives the design that's on the page when it's pressed. After a flurry of changes, such as dragging Loop length to and fro for several seconds, the address bar may take half a second to catch up, and Back may undo the changes made in that time together.

### Small windows

These hold in any window that's at least 320 pixels wide.

- **The timetable's headings and cells are whole,** and wrap if they have to. Neither it nor the page scrolls sideways. Up to 768 pixels wide, each row is a card, with its part as the title and the other five headings beside their cells.
- **The whole print can be scrolled into view,** with its caption and in every shape, if the window is at least 300 tall. It keeps its proportions, and shrinks for that only until it and its mat fit. It never has to in a window that's 600 tall or more, or where it stays in view over the controls, as it does on an upright phone. An upright window as low as 320 × 480 isn't laid out like that, and there a Tall print does shrink to fit.
- **A tile's number and name stay within its width.** They wrap if they have to, and don't get smaller.

### Half seconds

A length is written "2.5 seconds" or "3 seconds", and in a link as `loop=2.5` or `loop=3`. A half has to be written just so, and `2.50`, `2,5` or `3.0` gives 4 seconds. The control, the caption and a copied link always give the same length. The page opens at 4 seconds, and Surprise me picks a whole length from 3 to 8. A whole length has the link, the machine and the saved files that it had before there were halves.

These details were left to the programmer:

- **The extra half second adds no drop.** Each step of Crowding has as many drops in a loop of 2.5 seconds as in one of 2, and so on up. A third drop in 2.5 seconds would be less than a second from another.
- **A GIF of such a length has frames of 50 ms.** 2.5 seconds would be 62½ frames of 40 ms. An odd frame would make one step unlike the rest, and two loops would double the file.

### Shapes

| Shape | Ratio | Its GIF, in pixels | In a link | A saved file's name ends in |
|-|-|-|-|-|
| Classic | 6:5 | 780 × 650 | nothing | nothing |
| Square | 1:1 | 720 × 720 | `shape=square` | `-square` |
| Tall | 9:16 | 540 × 960 | `shape=tall` | `-tall` |
| Wide | 16:9 | 960 × 540 | `shape=wide` | `-wide` |

A link whose shape is missing or can't be read is Classic. The landscape fills every shape, and the caption fits it. Except in Classic, no cloud is wider than a seesaw's plank.

Some machines, such as twelve seesaws in Wide, can't fill every shape. They only fit it, with landscape in the room that's left.

### The GIF

- It holds one loop, from 0.00 s until one frame before the loop ends, and repeats for ever without a seam. Every frame lasts 40 ms if the loop is a whole number of seconds, and otherwise 50 ms.
- It shows the whole print with its caption, and without the parts' numbers. Pause, the slider, slow motion, zoom and the window's size make no difference to it.
- Flat areas have exactly their ink's color, edges are smooth, and nothing that stands still flickers.
- It's under 10 MB, and takes under 30 seconds to make on an ordinary computer. A slower device takes longer, and makes the same file. Meanwhile the page shows progress and offers Cancel, and the controls go on working.
- It's of the design as it was when the button was pressed, and one is made at a time.
- Cancel saves nothing. If the browser can't make the file, the page says so and saves nothing. After either, the button works again.

### Settled by the owner

- **In a short loop, some steps of Crowding add only scenery.** Drops are at least a second apart, so a loop of 2 seconds has 1, 1, 2 and 2, and one of 3 seconds has 1, 2, 3 and 3.
- **A seesaw's duck may pass in front of a waiting cup** that hangs above it.
- **Some other artwork overlaps a little, and some numbers past 20 span less than two thirds of the print.** Both stay, because a link keeps its machine.
- **Back undoes a run of presses on Loop length together,** as it does a drag. The run lasts until the pointer is pressed or something else is chosen.

## The rules

### Proved

**The timing.** These hold for every machine in every shape at every moment, short of the clock overflowing. Times are in whole milliseconds.

- The circuit takes a whole number of loops, of the length that was asked for.
- After one loop, each drop's place has been taken by its twin: the drop that set off one loop after it.
- So that the same one is on top in every loop, two drops are listed for drawing in the same order as their twins. That leaves out drops that are a whole number of loops apart.
- The count of drops never changes. Each is always somewhere in the circuit, and goes round it without skipping.
- No scoop holds two drops at once, and nor does a seesaw, an umbrella or a boot. Each drop is at least a second behind the one in front, though they may queue in a cup.
- A part holds each drop from when it arrives until the part's fixed delay is up, and at no other time, whatever the loop and the crowding.
- Parts take drops on a half-second beat. A stroke, such as a scoop's swing, is due whenever a drop arrives and only then, and has a full second before the next.
- From each part, a drop flies along an arc, rolls down a chute and falls, in that order. The timetable allows just the time for each.
- A drop that would be early loses exactly that much time. It gets a longer chute for less than 0.8 s, and otherwise a waiting cup, which holds it back for less than 2.5 s.

The proofs are about when things happen, and not about the picture. So it's only tested that:

- a machine can be built, and its paths join up;
- a chute's length suits its time, and a drop moves smoothly along it and down through a cup;
- each part and cup is drawn moving in time with its drop, so that a bowl or a bucket is there to catch it;
- the drops are drawn in the order that they're listed, and the whole picture looks the same after one loop.

**Writing a loop length.** Each length is written as its seconds, such as "2.5" or "3", and reads back as itself. A half is understood only if it's written just so, and no other number is taken for a whole length. It's only tested that the control, the caption, the link and the machine all use the same length.

**Three steps of making a GIF.**

- The moments for its frames start at 0, and fill exactly one loop. They're 40 ms apart, or 50 ms if the loop has a half second. Every drop moves on by that time from one to the next. So it does from the last back to the first, where the drop one loop ahead stands in for it.
- Its colors include every ink, and each painted pixel gets the nearest of them. So a pixel that's painted in an ink keeps exactly that ink, and one that's painted the same in two frames comes out the same in both.
- A frame's changes, laid over the frame before, give exactly the new frame.

The rest is only tested: reading each ink's color from its hex code, painting the frames, joining those steps up, compressing the changes, and writing the file with its frames' durations.

### Only tested

Most of these are tried on generated machines, in every shape.

- A layout is found, has the chosen parts in order, closes its circuit and fits its print. No route crosses another, or passes through the lift or a part that it doesn't join. The search is bounded, and panics if it finds nothing, which no design that's been tried has made it do.
- The six parts that the page opens with, at each number from 1 to 20, span two thirds of a Square, Tall or Wide print each way. In those shapes the scenery stays on the print, and no cloud is wider than a plank. The landscape fills every shape, and the longest name fits it, in the one serif typeface that the tests have.
- Drops don't jump or run into each other, and each dotted arc, rail, bowl, plank, bucket and blade is placed where its drop is. A bucket tips as it lets go, a drop leaves the plank at its end, and the lift's pulleys turn with its chain.
- A drop's tail trails behind it, and turns by less than 45 degrees from one frame to the next.
- No piece of a part, a cup or the scenery jumps. That's tried a millisecond at a time, for every spacing of drops, loop length and crowding. Angles stay small enough for a browser after years of running.
- A chute really is longer by the time that it has to use up. A cup opens for its drop, and is shut whenever a drop rests on its flap.
- Every moving piece, including the scenery, looks the same after one loop. So do the drops in a saved file. Two drops that overlap do so the same way round in every loop.
- A saved file shows what the page does. Its movement is played back against the machine's all through the loop. For one machine in each set of inks and each shape, its shapes, colors, poses and caption are compared with the page's in Chromium. It has a frame every 25 ms, and goes straight from one to the next.
- A GIF is read back by a player of the tests' own, and by Chromium's. In each shape, and at one length with a half second, three of its frames are compared with pictures of the page. Its bytes don't depend on the window, the screen, the playback or later changes to the design, though they may differ between browsers and typefaces.
- A GIF's size and time are only measured. The largest that a search of 60,000 designs found takes 8.97 MB, and the slowest that was timed takes 15 seconds on a computer with no graphics card. Both are among those that the scripts in test/ check. With the processor slowed eight times, the slowest took 40 to 60 seconds and had the same bytes. Those have loops of 8 seconds. At 7.5, that largest machine takes 6.8 MB.
- The page says so, saves nothing and then recovers, if it has no canvas, no worker or no network for the worker's script, or if the canvas is lost or throws partway through.
- A link goes on drawing the same machine, with the same name, layout, timing and scenery. recorded.tests has a record of 127 Classic links, 364 in the other shapes and 96 with a half second, which mustn't be recorded again to suit a change. A new way of growing machines needs a new field in the link. What Surprise me picks is recorded too, and so is the opening machine's saved print at each whole length.
- The controls, the caption, the parts' numbers and the timetable, which page tests read back. A part that's moved by the keys keeps the focus, and a hidden tab goes on from about where it was.
- No word in the timetable or on a tile is cut off or printed over another, for three machines in 34 windows, both as usual and in a wide typeface on a touch screen. The whole print can be scrolled into view in 42 windows. No real phone has been tried.
- A copied link opens the design that was on the page, even if the address bar is behind or the clipboard is still busy. The address bar is tested to catch up, but its half second was only measured.

The notes, their times and the page's calls to play them are tested, but nobody has listened to them. Pinching hasn't been tried, and the rest of the parts' artwork was only checked by eye.

### Checked as it runs

Each field of a link is checked as it's read, and one that can't be used gets its usual value. One pixel of each of a GIF's frames is checked, in case the browser gives back a blank canvas.

## The code

It's all in site/src, except for the scripts in test/, which try GIFs, Copy link and the fit of words on the built site.

| | |
|-|-|
| Timing, with its claims | loop_length, timetable, drizzle, machine and promises |
| Parts, each with its movement and its drawing | parts/, station, chute and cup |
| Layout | print_shape, route, branch, plot and layout, on geometry and motion |
| The picture, as plain values | figure, inks, scene, backdrop, scenery and trimmings |
| What's made from it | picture for the page, poster for the file, and tune for the sound |
| The GIF | camera paints a frame, and film packs it in a worker, with blends, gif and lzw |
| State | design, workshop, player, chimes and filming |
| Controls | app, controls, parts_tray, toolbar and timetable_view |
| For the tests | helpers reads the page back, and svg_file and gif_file play saved files |

The page uses Stet's look, icons, menus, tooltips, toasts, sortable, zoomable and data_table. It leaves extra/undo, since the browser's history does that job, and widgets/shortcuts, since it has no keys but its controls' own. A GIF's progress is a plain `<progress>`, since a toast can't hold one and goes away by itself. The saved file is written as text, because `Html` doesn't accept an animation's values. The GIF is written here too, because this copy of Stet has no library for it.
