.notice { display: flex; flex-wrap: wrap; align-items: center; gap: 0.4rem 0.6rem; max-width: none; margin: 0 0 0.6rem; padding: 0.5rem 0.8rem; border: 1px solid var(--this-year); border-radius: 12px; background: var(--card); font-size: 0.85rem }
.notice span { flex: 1 1 20rem }
.notices { outline: none }
