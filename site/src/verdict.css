.verdict { display: inline-flex; align-items: center; gap: 0.3rem; padding: 0.1rem 0.6rem; border-radius: 1rem; background: color-mix(in srgb, var(--tone) 13%, var(--card)); font-size: 0.78rem; font-weight: 600 }
