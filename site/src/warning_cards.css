header { display: flex; flex-wrap: wrap; align-items: baseline; gap: 0 0.7rem; margin-bottom: 0.45rem }
header p { margin: 0 auto 0 0; font-size: 0.78rem; color: var(--muted-foreground) }

.cards { display: grid; grid-template-columns: repeat(4, minmax(0, 1fr)); gap: 0.8rem }
.warning-card { display: flex; flex-wrap: wrap; align-content: start; align-items: baseline; justify-content: space-between; gap: 0.1rem 0.5rem; padding: 0.55rem 0.8rem; border: 1px solid var(--border); border-radius: 12px; background: var(--card); font-size: 0.78rem; line-height: 1.3; text-align: start; white-space: normal }
.warning-card:hover { border-color: var(--behind) }
.warning-card[aria-current=true] { border-color: var(--behind); background: color-mix(in srgb, var(--behind) 8%, var(--card)) }

.hotel { font-size: 0.95rem; font-weight: 700 }
.shortfall { display: flex; align-items: baseline; gap: 0.3rem; font-weight: 700; color: var(--behind) }
.shortfall :global(svg) { width: 0.85em; height: 0.85em; fill: currentColor }
.line { width: 100% }
.cause { color: var(--muted-foreground) }

@media (width < 75rem) { .cards { grid-template-columns: 1fr 1fr } }

@media (width < 40rem) {
  header p { order: 1; width: 100% }
  header .link { order: 2 }
  h2 { margin-right: auto }
  .cards { grid-template-columns: none; grid-auto-flow: column; grid-auto-columns: 85%; overflow-x: auto }
}

@media (forced-colors: active) {
  .warning-card[aria-current=true] { forced-color-adjust: none; border-color: Highlight; background: Canvas; color: CanvasText; box-shadow: inset 0 0 0 3px Highlight }
}
