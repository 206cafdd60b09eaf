.night-table > header { align-items: center; gap: 0.5rem 1rem }
.night-table :global(th button) { height: auto; min-height: 1.75rem; white-space: normal; line-height: 1.2; text-align: end }
.night-table :global(.swapped) { padding-block: 0.4rem; border-radius: 0; font: inherit; text-decoration: underline dotted; text-underline-offset: 3px; white-space: nowrap }
.reason { margin: 0.2rem 0; font-weight: 400; white-space: normal; overflow-wrap: anywhere }
.hint { margin-right: auto }
.projection { display: grid; grid-template-columns: clamp(6rem, 100vw - 60rem, 18vw) 2.6rem 2rem; align-items: center; justify-content: end; gap: 0.4rem }

/* On a phone, the first four columns only fit without the bar, and with less room around them. */
@media (width < 44rem) {
  .projection { grid-template-columns: auto 3ch }
  .projection :global(.bar) { display: none }
}

@media (width < 28rem) {
  .night-table :global(:is(th, td)) { padding-inline: 0.2rem; font-size: 0.78rem }
  .night-table :global(th button) { gap: 0; margin-inline: 0; padding-inline: 0; font-size: 0.72rem }
  .night-table :global(.verdict) { gap: 0.2rem; padding-inline: 0.35rem; font-size: 0.72rem }
}

@media (forced-colors: active) {
  .night-table :global(button[aria-current=page]) { background: Highlight; color: HighlightText }
}
