figure { flex: 1; display: flex; flex-direction: column; margin: 0; font-size: 0.75rem; color: var(--muted-foreground) }
figcaption { margin: 0; text-align: center; font-size: inherit }
.legend .unit { margin-right: auto }

.sold, .projected { --line: var(--this-year) }
.last-year { --line: var(--last-year) }
.key { width: 1.1rem; border-top: 3px solid var(--line) }
.key.projected { border-top-style: dotted }

.plot { position: relative; isolation: isolate; flex: 1; min-height: 15rem; margin: 1.9rem 0.5rem 1.5rem 2.9rem }
.plot > *, .probe > *, .plot span { position: absolute; white-space: nowrap }

.rooms-tick, .level { left: 0; right: 0; border-bottom: 1px solid var(--border) }
.rooms-tick span { right: calc(100% + 0.5rem); translate: 0 -50% }
.lead-tick { top: calc(100% + 0.3rem); translate: -50% }
.capacity { border-color: var(--foreground); color: var(--foreground) }
.sold-so-far { border-bottom: 1px dashed; color: var(--this-year) }

/* A level's label covers any line that it can't keep away from. */
.level span { z-index: 1; bottom: 2px; left: 2px; padding-inline: 2px; border-radius: 3px; background: var(--card); line-height: 1.25; pointer-events: none }
.level .under { top: 3px; bottom: auto }
.level .on-right { left: auto; right: 0.4rem }

.today { top: 0; bottom: 0; border-left: 1px solid var(--this-year); background: color-mix(in srgb, var(--this-year) 8%, transparent) }
.today-label { bottom: calc(100% + 0.15rem); color: var(--this-year); font-weight: 600 }

svg { width: 100%; height: 100%; overflow: visible }
polygon { fill: var(--tone); opacity: 0.2 }
polyline { fill: none; stroke: var(--line); stroke-width: 3; stroke-linejoin: round; stroke-linecap: round; vector-effect: non-scaling-stroke }
polyline.last-year { stroke-width: 2 }
polyline.projected { stroke-dasharray: 1 6 }
.dot { width: 11px; height: 11px; translate: -50% 50%; border: 2px solid var(--card); border-radius: 50%; background: var(--line) }

.probe { inset: 0; cursor: crosshair; touch-action: pan-y; user-select: none }
.probe * { pointer-events: none }
.crosshair { height: 100%; border-left: 1px solid var(--muted-foreground) }

/* The curves rise to the right, so the readout keeps to the two corners that they leave free. */
.readout { position: absolute; z-index: 2; top: 0.5rem; left: 0.6rem; padding: 0.5rem 0.7rem; border: 1px solid var(--border); border-radius: 8px; background: var(--popover); color: var(--foreground); box-shadow: 0 4px 16px #0002 }
.late .readout { inset: auto 0.6rem 0.5rem auto }
.readout dl { display: grid; grid-template-columns: auto auto; gap: 0 1rem; margin: 0.2rem 0 0 }
.readout dt { color: var(--muted-foreground); font: inherit }
.readout dd { margin: 0; text-align: right; font-weight: 600 }

@media (width < 34rem) {
  .legend .unit { width: 100% }

  /* There's no room beside the crosshair, so the readout goes in the plot's own corners. */
  .crosshair { position: static }
}

/* The theme's two colors may be much alike, so last year is dashed and its dot is hollow. */
@media (forced-colors: active) {
  .plot { forced-color-adjust: none }
  .key.last-year { border-top: 2px dashed var(--line) }
  polyline.last-year { stroke-dasharray: 6 4; stroke-linecap: butt }
  .dot.last-year { border-color: var(--line); background: var(--card) }
}
