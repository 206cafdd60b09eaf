@import "stet/look";

@palette { color: #3a49c4 }

:root {
  --font-size: 14px;
  --font-heading: "Iowan Old Style", "Palatino Linotype", Georgia, "Liberation Serif", serif;
  --paper: light-dark(#f4f2ed, #101118);
  --card: light-dark(#fff, #191b28);
  --night: #1a1e42;
  --this-year: light-dark(#3a49c4, #97a4ff);
  --last-year: light-dark(#8f8a80, #8a8c96);
  --behind: light-dark(#b23a0e, #ff9a6b);
  --ahead: light-dark(#0b6e62, #5fd3be);
}

html, body { background: var(--paper); font-variant-numeric: tabular-nums }

/* Whatever is drawn for a standing takes its color from these. */
.behind { --tone: var(--behind) }
.ahead { --tone: var(--ahead) }
.on_pace { --tone: var(--muted-foreground) }

.panel { display: flex; flex-direction: column; gap: 0.7rem; min-width: 0; padding: 1rem; border: 1px solid var(--border); border-radius: 12px; background: var(--card) }
h2 { margin: 0; font-size: 1.25rem; line-height: 1.2; letter-spacing: 0 }
.hint { max-width: none; margin: 0; font-size: 0.78rem; color: var(--muted-foreground) }

.legend { display: flex; flex-wrap: wrap; gap: 0.2rem 0.9rem; margin: 0; padding: 0; list-style: none; font-size: 0.75rem; color: var(--muted-foreground) }
.legend li { display: flex; align-items: center; gap: 0.35rem; margin: 0 }
.swatch { width: 0.7rem; height: 0.7rem; border-radius: 3px; background: color-mix(in srgb, var(--tone) 35%, var(--card)) }
.toned { color: var(--tone) }
.behind.toned svg { width: 0.9em; height: 0.9em; fill: currentColor }

/* A turned corner marks a night that's compared with another week. It takes up no room. */
.swapped { position: relative }
.swapped::after { content: ""; position: absolute; top: 0; right: 0; border: 3.5px solid var(--foreground); border-left-color: transparent; border-bottom-color: transparent }

.panel > header { display: flex; flex-wrap: wrap; align-items: baseline; justify-content: space-between; gap: 0.1rem 0.5rem }
.segmented { display: flex; width: 100% }
.segmented button { flex: 1; padding-inline: 0 }

/* The table's row stays a window high. If the page shrank as fewer nights were chosen, it would
   scroll, and the calendar would slide under the pointer. */
main { display: grid; grid-template: auto auto minmax(calc(100vh - 3rem), auto) / minmax(0, 1fr); align-items: start; gap: 0.8rem; max-width: 105rem; margin: 0 auto; padding: 0.8rem 1rem 2rem }
.board { display: grid; grid-template-columns: minmax(23rem, 3fr) minmax(0, 5fr) minmax(17rem, 2.3fr); gap: 0.8rem; min-height: min(100vh - 12rem, 50rem) }

@media (width < 75rem) {
  .board { grid-template-columns: 23rem minmax(0, 1fr); min-height: 0 }
}

@media (width < 52rem) {
  main { padding-inline: 0.5rem }
  .board { grid-template-columns: minmax(0, 1fr) }
  .panel { padding: 0.8rem 0.6rem }
}

/* A contrast theme takes away backgrounds, except in what's chosen, where Stet's look leaves our
   colors alone. Whatever is drawn with a background has to ask for the same. So every color of
   ours becomes one of the theme's, and what a tint would have said is said with a shape. */
@media (forced-colors: active) {
  .panel, .cards {
    --paper: Canvas;
    --card: Canvas;
    --popover: Canvas;
    --selected: Canvas;
    --foreground: CanvasText;
    --muted-foreground: CanvasText;
    --border: CanvasText;
    --this-year: LinkText;
    --last-year: CanvasText;
    --behind: CanvasText;
    --ahead: CanvasText;
  }

  .legend { forced-color-adjust: none }
  .swapped::after { forced-color-adjust: none; border-width: 4.5px }
  .swatch.swapped { background: none; box-shadow: inset 0 0 0 1px var(--border) }

  /* The calendar and its key mark a night that's ahead with a triangle. */
  .ahead .swatch, .night.ahead .full::before { content: ""; flex: none; width: 10px; height: 10px; border-radius: 0; background: currentColor; clip-path: polygon(50% 0, 100% 100%, 0 100%) }
}
