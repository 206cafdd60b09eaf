/* The cells touch and are all one size, since the pointer's place is divided up to find its night. */
.weekdays, .nights { display: grid; grid-template-columns: repeat(7, minmax(0, 1fr)) }
.weekdays { margin-bottom: -0.5rem; font-size: 0.72rem; text-align: center; color: var(--muted-foreground) }
.nights { flex: 1; grid-auto-rows: 1fr; border-radius: 8px; cursor: cell; user-select: none; touch-action: pan-y }
.outside { align-content: center; font-size: 0.68rem; text-align: center; color: var(--muted-foreground) }

.night { padding: 2px }
.night[aria-selected=true] { background: color-mix(in srgb, var(--this-year) 62%, var(--card)) }
.night.first { border-start-start-radius: 7px; border-end-start-radius: 7px }
.night.last { border-start-end-radius: 7px; border-end-end-radius: 7px }

.tile { position: relative; display: flex; flex-direction: column; justify-content: space-between; height: 100%; padding: 2px 3px 4px; overflow: hidden; border-radius: 5px; background: color-mix(in srgb, var(--tone) 17%, var(--card)); line-height: 1.05; white-space: nowrap }
.on_pace .tile { background: var(--paper) }
.on_pace[aria-selected=true] .tile { background: var(--selected) }
.tile i { position: absolute; bottom: 0; left: 0; height: 2px; background: var(--tone); opacity: 0.45 }

.date { font-size: 0.66rem; color: var(--muted-foreground) }
.date.month { font-weight: 700; color: var(--foreground) }
.full { display: flex; align-items: center; justify-content: end; font-size: 0.75rem }
.behind .full, .ahead .full { font-weight: 600; color: var(--tone) }
.full :global(svg) { flex: none; width: 10px; height: 10px; margin-right: auto; fill: currentColor }
.full::before { margin-right: auto }

@media (pointer: coarse) { .night { min-height: 44px } }

/* On a small phone, a flag that doesn't fit beside its percent goes above it. */
@media (width < 24rem) {
  .tile { padding-inline: 0 }
  .date { align-self: center }
  .full { flex-wrap: wrap; justify-content: center }
  .full :global(svg), .full::before { margin-right: 0 }
}

@media (forced-colors: active) {
  .night { forced-color-adjust: none; color: CanvasText }
  .night .tile { background: none; box-shadow: inset 0 0 0 1px var(--border) }
  .night[aria-selected=true] { --tone: HighlightText; --foreground: HighlightText; --muted-foreground: HighlightText; --border: HighlightText; --selected: none; background: Highlight; color: HighlightText }
}
