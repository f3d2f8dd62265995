.totals { display: grid; grid-template-columns: 1fr 1fr; gap: 0.5rem; margin: 0 }
.totals div { padding: 0.6rem 0.8rem; border-radius: 8px; background: var(--tone-soft); color: var(--tone) }
.totals dt { color: inherit }
.totals dd { margin: 0; font-size: 1.35rem; font-weight: 700 }

p { margin: 0 }
h3 { margin: 0; padding-top: 0.75rem; border-top: 1px solid var(--border); font-size: 1rem }
.muted { font-size: 0.85rem }
ul { display: grid; gap: 0.9rem; margin: 0; padding: 0; list-style: none }
li { display: grid; gap: 0.4rem; margin: 0 }
li p { display: flex; justify-content: space-between; gap: 0.5rem }
small { color: var(--muted-foreground); font-weight: 400 }
input { border-color: var(--border); font-size: 0.85rem }

/* A shortage runs to the left of the centre line, and a surplus to the right. */
.track { position: relative; height: 0.7rem; border-radius: 3px; background: var(--secondary) }
.track::after { content: ""; position: absolute; inset: -3px auto -3px 50%; border-left: 1px solid var(--input) }
.bar { position: absolute; inset-block: 0; min-width: 3px; background: var(--tone); transition: width 0.4s }
.to-left { right: 50%; border-radius: 3px 0 0 3px }
.to-right { left: 50%; border-radius: 0 3px 3px 0 }
