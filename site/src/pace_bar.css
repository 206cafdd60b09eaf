.bar { position: relative; display: block; width: 100%; min-width: 6rem; height: 7px; border-radius: 2px; background: color-mix(in srgb, var(--last-year) 20%, transparent) }
.bar i { position: absolute; top: 0; left: 0; height: 100%; border-radius: 2px }
.key { width: 0.9rem; height: 7px; border-radius: 2px }

.sold { background: var(--this-year) }
.changing { color: var(--this-year); background: repeating-linear-gradient(120deg, currentColor 0 1.5px, transparent 1.5px 4px) }
.falling { color: var(--behind) }
.mark { width: 2px; height: 11px; background: var(--foreground) }
.bar .mark { top: -2px; height: 11px; translate: -1px }

@media (prefers-reduced-motion: no-preference) { .bar i { transition: width 0.2s, left 0.2s } }

@media (forced-colors: active) {
  .bar { forced-color-adjust: none; background: none; box-shadow: inset 0 0 0 1px var(--border) }

  /* Cancellations lean the other way, so that they aren't taken for what's to come. */
  .falling { scale: -1 1 }
}
