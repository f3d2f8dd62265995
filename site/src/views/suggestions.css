.suggestion, .decided { margin: 0; border-radius: var(--radius); background: var(--paper) }
.suggestion { display: grid; gap: 0.5rem; padding: 1rem 1.25rem; box-shadow: var(--paper-shadow) }

header, footer, .fix, .decided { display: flex; align-items: center; gap: 0.25rem 0.75rem }
header { justify-content: space-between }
h3 { margin: 0; font-size: 1.05rem }
p { margin: 0 }

.fix { flex-wrap: wrap; padding: 0.45rem 0.75rem; border-radius: 6px; background: var(--muted) }
.shift { margin-inline-start: auto; color: var(--muted-foreground) }

footer { flex-wrap: wrap; justify-content: end; margin-top: 0.2rem }
footer p { flex: 1 1 18rem; display: flex; align-items: center; gap: 0.5rem; color: var(--muted-foreground); font-size: 0.9rem }
footer p :global(svg) { flex: none }
.accept { background: var(--primary); color: var(--primary-foreground) }

.decided { justify-content: space-between; padding: 0.6rem 1.25rem }
.decided small { display: block; color: var(--muted-foreground); font-size: 0.85rem }
.decided button { flex: none }
