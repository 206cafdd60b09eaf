.breakdown { padding-inline: 0.5rem }
footer { display: grid; gap: 0.2rem; padding-inline: 0.5rem }
section { flex: auto; display: flex; flex-direction: column; outline: none }
header { display: flex; align-items: baseline; gap: 0.4rem; padding: 0 0.5rem 0.3rem }

.choice { flex: auto; display: flex; flex-wrap: wrap; align-content: center; align-items: baseline; gap: 0.2rem 0.4rem; width: 100%; padding: 0.35rem 0.5rem 0.5rem; border-radius: 8px; font-size: 0.85rem; line-height: 1.25 }
.choice:hover { background: var(--paper) }
.choice[aria-pressed=true] { background: var(--selected); box-shadow: inset 0 0 0 1.5px var(--this-year) }
.narrowed .choice[aria-pressed=false] :global(.bar) { opacity: 0.4 }

.name { font-weight: 600 }
.gap { display: flex; align-items: baseline; gap: 0.25rem; margin-left: auto; font-size: 0.78rem }
.full { width: 3.7rem; text-align: right }
.choice .full { font-weight: 600 }

@media (52rem <= width < 75rem) {
  .breakdown { grid-column: 1 / -1; display: grid; grid-template-columns: 1fr 1fr }
}

@media (forced-colors: active) {
  .choice[aria-pressed=true] { border-color: Highlight; color: CanvasText; box-shadow: inset 0 0 0 3px Highlight }
  .narrowed .choice[aria-pressed=false] :global(.bar) { opacity: 1 }
}
