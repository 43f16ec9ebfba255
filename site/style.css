@import "stet/look";

@palette { color: #d2452f; gray: warm }

:root {
  --font-heading: "Iowan Old Style", "Palatino Linotype", Palatino, Georgia, serif;
  --wall: #efe9dd;
  --mat: #fffdf8;
}

@media (prefers-color-scheme: dark) {
  :root { --wall: #191a21; --mat: #2f303b }
}

html, body { background: var(--wall) }
svg { stroke-linecap: round; stroke-linejoin: round }

/* THE PRINT'S SIZE is worked out here. `.print` is the picture and the mat round it, and `--ratio` is
   its shape's width over its height, which app.stet sets.

   The print is as wide as the least of three: its easel, --wanted-width and --widest-that-fits. An
   upright phone and full screen each have a rule of their own, further down. */
:root {
  --mat-width: 0.625rem;

  /* What's added to a picture's width for its mat. It's both sides of the mat above, and stays the
     same where the mat is thinner, so there the picture gets the 0.75rem that's over. */
  --mat-allowance: 1.25rem;

  /* The tallest picture whose buttons show without scrolling. This leaves 3rem for the page's
     padding, 1.25 for the mat, 2.75 for the toolbar and its gap, and 0.75 to spare. */
  --height-with-toolbar: calc(100dvh - 7.75rem);

  /* The easel is made for a Classic print of that height, whatever the shape, so that choosing one
     doesn't move the controls. A narrow window squeezes it, but a low one stops at 34rem. */
  --classic-ratio: 1.2;
  --easel-width: max(34rem, var(--height-with-toolbar) * var(--classic-ratio) + var(--mat-allowance));

  /* In a low window, it's better to scroll to the toolbar than to have a tiny picture. A Classic
     one of this height just fills that least easel: it's (34rem - 1.25rem) / 1.2, rounded up. */
  --least-height: 27.3rem;
}

.print {
  --wanted-height: max(var(--least-height), var(--height-with-toolbar));
  --wanted-width: calc(var(--wanted-height) * var(--ratio) + var(--mat-allowance));

  /* However low the window is, the picture and its mat fit in it. */
  --widest-that-fits: calc((100dvh - 2 * var(--mat-width)) * var(--ratio) + 2 * var(--mat-width));

  width: min(100%, var(--wanted-width), var(--widest-that-fits));
  margin-inline: auto;
  padding: var(--mat-width);
}

/* A narrow window has one column, which serves as the easel. The least height is again enough for a
   Classic picture to fill it. */
@media (width < 56rem) {
  :root { --narrow-page-width: 40rem; --least-height: 32rem; --mat-width: 0.25rem }
}

/* On an upright phone, the print stays in view while the controls scroll under it, and its mat goes
   from side to side. The picture is as wide as it can be without being taller than --pinned-height. */
@media (width < 56rem) and (aspect-ratio < 2 / 3) {
  :root {
    /* A Classic print of the window's width is 100vw / 1.2 tall, which is a little under this. */
    --classic-height: 85vw;

    /* A Square or Tall one may be taller, so long as it leaves the controls half of the screen. */
    --pinned-height: max(var(--classic-height), 50dvh);
  }

  .print {
    position: sticky;
    top: 0;
    z-index: 5;
    display: grid;
    grid-template-columns: min(100%, var(--pinned-height) * var(--ratio));
    justify-content: center;
    width: 100%;
  }

  /* A control that gets the focus is scrolled clear of the print. */
  html { scroll-padding-top: var(--classic-height) }
  html:has([data-shape=square], [data-shape=tall]) { scroll-padding-top: calc(var(--pinned-height) + 1rem) }
}

/* In full screen the picture is as large as fits, with no mat. */
.print:fullscreen { display: grid; grid-template-columns: min(100vw, 100vh * var(--ratio)); place-content: center; padding: 0 }

/* THE PAGE has the controls beside the easel, until the block at the end of this file stacks them. */
main {
  display: grid;
  grid-template-columns: 21rem minmax(0, var(--easel-width));
  grid-template-rows: auto 1fr auto;
  grid-template-areas: "masthead easel" "controls easel" "timetable timetable";
  justify-content: center;
  align-items: start;
  gap: 1.25rem 2.25rem;
  padding: 1.5rem;
}

.masthead { grid-area: masthead }
.masthead h1 { font: 700 2.1rem/1.05 var(--font-heading); letter-spacing: -0.02em }
.masthead small { display: block; font-size: 0.6em; font-style: italic; font-weight: 400; color: var(--primary-text) }
.masthead p { margin-top: 0.5rem; color: var(--muted-foreground) }

.easel { grid-area: easel; display: grid; gap: 0.75rem }

.print { background: var(--mat); box-shadow: 0 1px 2px #0003, 0 12px 28px -10px #0005 }
.print:fullscreen { background: #111218 }

/* The zoom buttons keep out of the picture until they're wanted. */
.print button { transition: opacity 0.2s }
.print:not(:hover, :focus-within) button, .print:fullscreen button:not(:hover, :focus-visible) { opacity: 0 }

.picture { display: block; width: 100%; height: auto; aspect-ratio: var(--ratio) }

.numbers { font: 700 19px var(--font-sans); text-anchor: middle; opacity: 0; transition: opacity 0.2s }
main:has(.tiles:hover, .tiles :focus-visible, .tile[aria-expanded=true], .timetable:hover) .numbers { opacity: 1 }

@media (prefers-reduced-motion: no-preference) {
  .growing .sprout {
    transform-box: fill-box;
    transform-origin: bottom;
    animation: sprout 0.4s cubic-bezier(0.3, 1.5, 0.6, 1) backwards;
  }

  .growing [data-name=Scaffolding] { animation: appear 0.6s backwards }
  .growing .drops { animation: appear 0.3s 1s backwards }
}

@keyframes sprout { from { transform: scale(0) } }
@keyframes appear { from { opacity: 0 } }

.toolbar { display: flex; flex-wrap: wrap; align-items: center; gap: 0.25rem }
.toolbar [aria-pressed=true] { color: var(--primary-text); background: var(--mat) }
.scrubber { flex: 1 1 8rem; display: flex; align-items: center; gap: 0.6rem; padding-inline: 0.4rem }
.scrubber input { flex: 1; width: 0 }
.scrubber span { font-size: 0.8125rem; font-variant-numeric: tabular-nums; color: var(--muted-foreground) }

/* This floats at the foot of the window, so that it's in view and no control moves to make room. */
.gif-progress {
  position: fixed;
  inset: auto 0 0;
  z-index: 6;
  display: flex;
  align-items: center;
  gap: 0.75rem;
  width: min(24rem, 100%);
  margin-inline: auto;
  padding-inline: 1rem 0.25rem;
  border-radius: 0.75rem 0.75rem 0 0;
  background: var(--mat);
  box-shadow: 0 0 2px #0004, 0 0 16px #0003;
}

.gif-progress label { flex: none }

.controls { grid-area: controls; display: grid; gap: 0.875rem }
.controls input[type=range] { width: 100% }
.controls .segmented { display: flex; width: 100%; background: #8882 }
.controls .segmented button { flex: 1 }

section { display: grid; grid-template-columns: minmax(0, 1fr); gap: 0.5rem }
section > header { display: flex; flex-wrap: wrap; justify-content: space-between; align-items: baseline; gap: 0 1rem }
section h2 { font: 700 1rem var(--font-heading) }
section > header p { font-size: 0.8125rem; color: var(--muted-foreground) }

.swatches { display: grid; grid-template-columns: repeat(4, 1fr); gap: 0.4rem }
.swatches button { padding: 0; border-radius: 0.5rem }
.swatches svg { display: block; width: 100%; height: 2.25rem; border: 1px solid #8885; border-radius: inherit }
.swatches [aria-pressed=true] { box-shadow: 0 0 0 1px var(--wall), 0 0 0 3px var(--primary) }

.pair button:not(.primary) { background: var(--mat); box-shadow: 0 1px 2px #0003 }
.pair { display: grid; grid-auto-flow: column; grid-auto-columns: 1fr; gap: 0.5rem }

.thumbnail {
  display: block;
  width: 100%;
  height: auto;
  aspect-ratio: 1.3;
  padding: 0.2rem;
  border: 1px solid #8885;
  border-radius: 0.5rem;
}

button:enabled:hover > .thumbnail, [aria-expanded=true] > .thumbnail { border-color: var(--primary) }
[role=menu] .thumbnail { width: 2.75rem; padding: 0.1rem }

.tiles { display: grid; grid-template-columns: repeat(4, minmax(0, 1fr)); gap: 0.4rem }
.tiles > li { position: relative; display: block; padding: 0; border: 0; background: none }
.tiles > li > button:first-child:not(.tile) {
  position: absolute;
  inset: 0 auto auto -0.15rem;
  z-index: 1;
  width: 1.5rem;
  height: 1.5rem;
  min-width: 0;
  min-height: 0;
  padding: 0.25rem 0.375rem;
  color: #8d8a86;
}
.tile { display: block; width: 100%; padding: 0; font-size: 0.6875rem; text-align: center }
.tile b { color: var(--primary-text) }

.shelf { display: grid; grid-template-columns: repeat(6, minmax(0, 1fr)); gap: 0.3rem }
.shelf button { padding: 0 }
.shelf button:disabled { opacity: 0.4 }

.timetable { grid-area: timetable; margin-top: 0.75rem; padding: 1.25rem; background: var(--background); border-radius: 0.75rem }
.timetable h2 { font-size: 1.25rem }
.timetable > header p { font-size: 0.875rem }
.timetable th, .timetable td:not(.numeric) { white-space: normal }
.timetable th { padding-block: 0.25rem }
.timetable th:first-child { min-width: 6.5rem }

@media (width < 56rem) {
  main {
    display: flex;
    flex-direction: column;
    align-items: stretch;
    gap: 1rem;
    max-width: var(--narrow-page-width);
    margin-inline: auto;
    padding: 1rem 0.75rem;
  }

  .easel { display: contents }
  .toolbar { justify-content: center }
  .controls .segmented button { padding-inline: 0.25rem }
  .timetable { padding: 0.75rem }
}
