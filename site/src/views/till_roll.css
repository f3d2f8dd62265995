/* The mask tears the foot of the paper into teeth. */
.roll {
  display: grid;
  gap: 0.5rem;
  padding: 1.1rem 1.25rem 1.6rem;
  border-radius: 4px 4px 0 0;
  background: var(--paper);
  mask: conic-gradient(from -45deg at bottom, transparent, black 1deg 89deg, transparent 90deg) 50% / 14px 100%;
}

h2 { padding-bottom: 0.6rem; border-bottom: 1px dashed var(--input) }

.figure {
  display: grid;
  grid-template-columns: 0.8rem minmax(0, 1fr) 9.25rem;
  align-items: center;
  gap: 0.4rem;
  font-weight: 500;
  line-height: 1.25;
}

.figure :global(.amount) { grid-column: 3 }
.figure small { display: block; color: var(--muted-foreground); font-size: 0.78rem; font-weight: 400 }
.sign { color: var(--muted-foreground) }

.roll :global(.transfer) { padding-inline-start: 1.2rem }
.repeated { margin-inline-start: 1.2rem; font-size: 0.85rem }

.reckoning { display: grid; gap: 0.25rem; margin: 0.3rem 0 0; padding-top: 0.7rem; border-top: 1px dashed var(--input) }
.reckoning div { display: flex; align-items: baseline; justify-content: space-between; padding-inline: 0.75rem }
.reckoning dt { color: inherit; font: inherit }
.reckoning dd { margin: 0 }

.outcome {
  margin-top: 0.3rem;
  padding-block: 0.55rem;
  border-radius: 8px;
  background: var(--tone-soft);
  color: var(--tone);
  font-size: 1.1rem;
  font-weight: 700;
}
