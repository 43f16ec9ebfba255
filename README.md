# The Endless Drizzle Machine

Pick some scoops, seesaws, bucket wheels, screws, umbrellas and boots, and the page assembles an absurd machine whose drops loop perfectly. It's HTML and SVG, written in Stet. Stet's pages are experimental, and this one has been tried only in Chromium.

    stet run --watch    # serves the page, and needs Node 22.15 or later
    stet test           # the page tests need Chromium
    stet prove
    stet release        # writes the site to site/dist

## Using it

- **Parts.** A machine has 3 to 12, and a lift that takes the drops back up. Press a part's tile to swap or remove it, or drag the dots in its corner to move it. Any of those regrows the machine. Regrow lays the same parts out another way.
- **Loop length** is 2 to 8 seconds. The parts stay where they are, while chutes grow dips and loops, and cups come and go. The first drop of each loop has its own color.
- **Crowding** sets how many drops each loop has, up to one a second, and how many gears, clouds and tulips fill the gaps.
- **Under the print,** you can pause, slide through the loop, slow it down, turn on sound, or save an SVG file that keeps moving when it's opened in a browser. Pinch or double-click the print to zoom.

The design is kept in the address, so a link shares it and Back undoes a change.

## The rules

These are proved of the timing, which is in whole milliseconds. They hold for every machine at every moment, short of the clock overflowing.

- The circuit takes a whole number of loops. After one loop, each drop's place in the circuit has been taken by a drop from the same slot of the rhythm.
- The count of drops never changes. Each drop is listed once, is always somewhere in the circuit, and moves on through it without skipping.
- No scoop holds two drops at once. Between one part's inlet and the next, drops are always at least a second apart.
- Each part holds a drop for its own fixed delay, whatever the loop and the crowding.
- Parts take drops on a half-second beat, and a drop arrives just as its part's stroke begins.
- A drop that would be early loses exactly that much time. It gets a longer chute for less than 0.8 s, and otherwise a waiting cup, where it waits for less than 2.5 s. Drops may queue in a cup.

Turning those times into a picture is only tested, mostly on generated machines:

- A layout is found, fits its print, and no part's route crosses another's. The search is bounded, and panics if it finds nothing, which no design that's been tried has made it do.
- Drops don't jump or run into each other, and each rail, bowl, plank, bucket and blade is drawn where its drop is.
- A chute really is longer by the time that it has to use up, and a cup opens for its drop.
- Every moving piece, including the scenery, looks the same after one loop. So do the drops in a saved file.
- The controls, the caption and the timetable, which page tests read back.

The notes and their times are tested, but nobody has listened to them. Full screen and zooming were only checked by eye.

## The code

It's all in site/src.

| | |
|-|-|
| Timing, with its claims | timetable, drizzle, machine and promises |
| Parts, each with its movement and its drawing | parts/, station, chute and cup |
| Layout | route, branch, plot and layout, on geometry and motion |
| The picture, as plain values | figure, inks, scene, backdrop, scenery and trimmings |
| What's made from it | picture for the page, poster for the file, and tune for the sound |
| State | design, workshop, player and chimes |
| Controls | app, controls, parts_tray, toolbar and ledger |

The page uses Stet's look, icons, menus, tooltips, toasts, sortable, zoomable and data_table. It leaves extra/undo, since the browser's history does that job, and widgets/shortcuts, since it has no keys but its controls' own. The saved file is written as text, because `Html` doesn't accept an animation's values.
