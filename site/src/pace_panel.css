header .hint { width: 100% }
header strong { color: var(--foreground) }
.verdict { display: inline-flex; align-items: center; gap: 0.3rem; padding: 0.1rem 0.6rem; border-radius: 1rem; background: color-mix(in srgb, var(--tone) 13%, var(--card)); font-size: 0.78rem; font-weight: 600 }

.figures { display: grid; grid-template-columns: repeat(4, minmax(0, 1fr)); gap: 0.6rem 1.1rem; margin: 0; padding: 0.7rem 0; border-block: 1px solid var(--border) }
dt { font-size: 0.78rem; font-weight: 600; color: var(--foreground) }
dd { margin: 0; font-size: 0.72rem; line-height: 1.3; color: var(--tone, var(--muted-foreground)) }
dt + dd { font-size: 1.6rem; font-weight: 600; color: var(--foreground) }

@media (width < 34rem) { .figures { grid-template-columns: 1fr 1fr } }
