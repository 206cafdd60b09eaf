.masthead { display: flex; flex-wrap: wrap; align-items: center; gap: 0.2rem 0.9rem; padding: 0.55rem max(1rem, 50% - 51.5rem); background: var(--night); color: #fff }
.logo { display: flex; align-items: center; gap: 0.45rem; padding-right: 0.9rem; border-right: 1px solid #fff4; font-weight: 600; color: #ffd483 }
h1 { margin: 0 auto 0 0; font: 400 1.45rem var(--font-heading); letter-spacing: 0; color: inherit }
.masthead p { margin: 0; font-size: 0.78rem; color: #c9cdf0 }
.masthead button { border: 1px solid #fff5; background: none; color: inherit }
.masthead button:hover { background: #fff2 }
.masthead button:focus-visible { outline-color: #fff }

.explanation { width: 36rem }
h2 { outline: none }
dl { display: block; margin: 0 0 1rem }
dt { margin-top: 0.8rem; font-weight: 700; color: var(--foreground) }
dd { margin: 0; color: var(--muted-foreground) }

@media (width < 50rem) { .masthead p { flex: 1 1 12rem } }
