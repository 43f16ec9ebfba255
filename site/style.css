@import "stet/look";

@palette { color: #d2452f; gray: warm }

:root {
  --font-heading: "Iowan Old Style", "Palatino Linotype", Palatino, Georgia, serif;
  --wall: #efe9dd;
  --mat: #fffdf8;
}

@media (prefers-color-scheme: dark) {
  :root { --wall: #191a21; --mat: #2f303b }
}

html, body { background: var(--wall) }
svg { stroke-linecap: round; stroke-linejoin: round }

/* The print is as large as the window's height allows, with the controls beside it. */
main {
  display: grid;
  grid-template-columns: 21rem minmax(0, max(34rem, (100dvh - 7.75rem) * 1.2 + 1.25rem));
  grid-template-rows: auto 1fr auto;
  grid-template-areas: "masthead easel" "controls easel" "timetable timetable";
  justify-content: center;
  align-items: start;
  gap: 1.25rem 2.25rem;
  padding: 1.5rem;
}

.masthead { grid-area: masthead }
.masthead h1 { font: 700 2.1rem/1.05 var(--font-heading); letter-spacing: -0.02em }
.masthead small { display: block; font-size: 0.6em; font-style: italic; font-weight: 400; color: var(--primary-text) }
.masthead p { margin-top: 0.5rem; color: var(--muted-foreground) }

.easel { grid-area: easel; display: grid; gap: 0.75rem }

/* Every shape has the same easel, so that choosing one doesn't move the controls. However low the
   window is, the print fits in it, with its mat. */
.print {
  --mat-width: 0.625rem;
  --tallest: max(27.3rem, 100dvh - 7.75rem);
  --widest-that-fits: calc((100dvh - 2 * var(--mat-width)) * var(--ratio) + 2 * var(--mat-width));
  width: min(100%, var(--tallest) * var(--ratio) + 1.25rem, var(--widest-that-fits));
  margin-inline: auto;
  padding: var(--mat-width);
  background: var(--mat);
  box-shadow: 0 1px 2px #0003, 0 12px 28px -10px #0005;
}

.print:fullscreen { display: grid; grid-template-columns: min(100vw, 100vh * var(--ratio)); place-content: center; padding: 0; background: #111218 }

/* The zoom buttons keep out of the picture until they're wanted. */
.print button { transition: opacity 0.2s }
.print:not(:hover, :focus-within) button, .print:fullscreen button:not(:hover, :focus-visible) { opacity: 0 }

.picture { display: block; width: 100%; height: auto; aspect-ratio: var(--ratio) }

.numbers { font: 700 19px var(--font-sans); text-anchor: middle; opacity: 0; transition: opacity 0.2s }
main:has(.tiles:hover, .tiles :focus-visible, .tile[aria-expanded=true], .timetable:hover) .numbers { opacity: 1 }

@media (prefers-reduced-motion: no-preference) {
  .growing .sprout {
    transform-box: fill-box;
    transform-origin: bottom;
    animation: sprout 0.4s cubic-bezier(0.3, 1.5, 0.6, 1) backwards;
  }

  .growing [data-name=Scaffolding] { animation: appear 0.6s backwards }
  .growing .drops { animation: appear 0.3s 1s backwards }
}

@keyframes sprout { from { transform: scale(0) } }
@keyframes appear { from { opacity: 0 } }

.toolbar { display: flex; flex-wrap: wrap; align-items: center; gap: 0.25rem }
.toolbar [aria-pressed=true] { color: var(--primary-text); background: var(--mat) }
.scrubber { flex: 1 1 8rem; display: flex; align-items: center; gap: 0.6rem; padding-inline: 0.4rem }
.scrubber input { flex: 1; width: 0 }
.scrubber span { font-size: 0.8125rem; font-variant-numeric: tabular-nums; color: var(--muted-foreground) }

/* This floats at the foot of the window, so that it's in view and no control moves to make room. */
.gif-progress {
  position: fixed;
  inset: auto 0 0;
  z-index: 6;
  display: flex;
  align-items: center;
  gap: 0.75rem;
  width: min(24rem, 100%);
  margin-inline: auto;
  padding-inline: 1rem 0.25rem;
  border-radius: 0.75rem 0.75rem 0 0;
  background: var(--mat);
  box-shadow: 0 0 2px #0004, 0 0 16px #0003;
}

.gif-progress label { flex: none }

.controls { grid-area: controls; display: grid; gap: 0.875rem }
.controls input[type=range] { width: 100% }
.controls .segmented { display: flex; width: 100%; background: #8882 }
.controls .segmented button { flex: 1 }

section { display: grid; grid-template-columns: minmax(0, 1fr); gap: 0.5rem }
section > header { display: flex; flex-wrap: wrap; justify-content: space-between; align-items: baseline; gap: 0 1rem }
section h2 { font: 700 1rem var(--font-heading) }
section > header p { font-size: 0.8125rem; color: var(--muted-foreground) }

.swatches { display: grid; grid-template-columns: repeat(4, 1fr); gap: 0.4rem }
.swatches button { padding: 0; border-radius: 0.5rem }
.swatches svg { display: block; width: 100%; height: 2.25rem; border: 1px solid #8885; border-radius: inherit }
.swatches [aria-pressed=true] { box-shadow: 0 0 0 1px var(--wall), 0 0 0 3px var(--primary) }

.pair button:not(.primary) { background: var(--mat); box-shadow: 0 1px 2px #0003 }
.pair { display: grid; grid-auto-flow: column; grid-auto-columns: 1fr; gap: 0.5rem }

.thumbnail {
  display: block;
  width: 100%;
  height: auto;
  aspect-ratio: 1.3;
  padding: 0.2rem;
  border: 1px solid #8885;
  border-radius: 0.5rem;
}

button:enabled:hover > .thumbnail, [aria-expanded=true] > .thumbnail { border-color: var(--primary) }
[role=menu] .thumbnail { width: 2.75rem; padding: 0.1rem }

.tiles { display: grid; grid-template-columns: repeat(4, minmax(0, 1fr)); gap: 0.4rem }
.tiles > li { position: relative; display: block; padding: 0; border: 0; background: none }
.tiles > li > button:first-child:not(.tile) {
  position: absolute;
  inset: 0 auto auto -0.15rem;
  z-index: 1;
  width: 1.5rem;
  height: 1.5rem;
  min-width: 0;
  min-height: 0;
  padding: 0.25rem 0.375rem;
  color: #8d8a86;
}
.tile { display: block; width: 100%; padding: 0; font-size: 0.6875rem; text-align: center }
.tile b { color: var(--primary-text) }

.shelf { display: grid; grid-template-columns: repeat(6, minmax(0, 1fr)); gap: 0.3rem }
.shelf button { padding: 0 }
.shelf button:disabled { opacity: 0.4 }

.timetable { grid-area: timetable; margin-top: 0.75rem; padding: 1.25rem; background: var(--background); border-radius: 0.75rem }
.timetable h2 { font-size: 1.25rem }
.timetable > header p { font-size: 0.875rem }
.timetable th, .timetable td:not(.numeric) { white-space: normal }
.timetable th { padding-block: 0.25rem }
.timetable th:first-child { min-width: 6.5rem }

@media (width < 56rem) {
  main {
    display: flex;
    flex-direction: column;
    align-items: stretch;
    gap: 1rem;
    max-width: 40rem;
    margin-inline: auto;
    padding: 1rem 0.75rem;
  }

  .easel { display: contents }
  .print { --mat-width: 0.25rem; --tallest: max(32rem, 100dvh - 7.75rem) }
  .toolbar { justify-content: center }
  .controls .segmented button { padding-inline: 0.25rem }
  .timetable { padding: 0.75rem }
}

/* On an upright phone, the print stays in view while the controls scroll under it. A square or
   tall one leaves them about half of the screen. */
@media (width < 56rem) and (aspect-ratio < 2 / 3) {
  html { scroll-padding-top: 85vw }
  html:has([data-shape=square], [data-shape=tall]) { scroll-padding-top: calc(max(85vw, 50dvh) + 1rem) }

  .print {
    position: sticky;
    top: 0;
    z-index: 5;
    display: grid;
    grid-template-columns: min(100%, max(85vw, 50dvh) * var(--ratio));
    justify-content: center;
    width: 100%;
  }
}
