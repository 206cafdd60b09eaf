.opener { align-self: center; border: 1px solid var(--border); background: var(--card) }
.opener:hover { border-color: var(--this-year) }

.editor { width: 27rem; max-width: 100vw }
header { display: flex; flex-wrap: wrap; align-items: center; justify-content: space-between; gap: 0.5rem; margin: 0 }
h2, ul { outline: none }
h3 { margin: 0; font-size: 1rem }

ul { margin: 0.5rem 0 1.2rem; padding: 0; border-top: 1px solid var(--border); list-style: none }
li { display: flex; flex-wrap: wrap; align-items: center; justify-content: space-between; gap: 0.6rem; margin: 0; padding: 0.4rem 0; border-bottom: 1px solid var(--border); overflow-wrap: anywhere }
li div { flex: 1 }

/* If the list grew, a second click on an offer would land on the one above it. */
.entries { height: 11.5rem; overflow-y: auto; padding-inline: 0.6rem; border: 1px solid var(--border); border-radius: 8px }
.entries .muted { justify-content: center; height: 100%; border: 0 }
.size { margin-top: 0.8rem }

form { display: grid; grid-template-columns: repeat(auto-fit, minmax(9.5rem, 1fr)); gap: 0.6rem; margin-bottom: 1.4rem }
form > :not(label), .refused { grid-column: 1 / -1 }
.refused { width: 100%; margin: 0 }
