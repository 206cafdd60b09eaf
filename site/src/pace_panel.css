header .hint { width: 100% }
header strong { color: var(--foreground) }
.unmatched strong { color: var(--behind) }

.figures { display: grid; grid-template-columns: repeat(4, 1fr); gap: 0.6rem 1.1rem; margin: 0; padding: 0.7rem 0; border-block: 1px solid var(--border) }
dt { font-size: 0.78rem; font-weight: 600; color: var(--foreground) }
dd { margin: 0; font-size: 0.72rem; line-height: 1.3; color: var(--tone, var(--muted-foreground)) }
dt + dd { font-size: 1.6rem; font-weight: 600; color: var(--foreground) }
.range { color: var(--foreground) }
.range span { white-space: nowrap }

/* This is the height of the range's line, so that a channel's row doesn't move when it's clicked. */
.no-range { padding-bottom: calc(0.72rem * 1.3) }

/* If the panel grew as a drag reached a night with no ordinary one, it would stretch the calendar
   under the pointer. So it keeps room for that notice. */
@media (width >= 52rem) { .roomy { min-height: 44rem } }

/* The panel is at its narrowest here. The range takes two lines, so it keeps room for those too. */
@media (52rem <= width < 58rem) {
  .figures { column-gap: 0.7rem }
  dt + dd { font-size: 1.4rem }
  .pace { min-height: 39.5rem }
  .roomy { min-height: 46rem }
}

/* A heading that wrapped would push its figure below the others. */
@media (width >= 34rem) { dt { white-space: nowrap } }

@media (width < 34rem) { .figures { grid-template-columns: 1fr 1fr } }
