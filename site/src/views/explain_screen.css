.explain { display: grid; grid-template-columns: 24rem minmax(0, 1fr); align-items: start; gap: 1.5rem }

.leads, ul { display: grid; gap: 0.75rem }
.leads { outline: none }
.leads > h2 { margin-top: 0.5rem }
ul { margin: 0; padding: 0; list-style: none }
ul:empty { display: none }
p, h3 { margin: 0 }

.nothing-found { justify-items: center; gap: 0.3rem; padding-block: 2.25rem; text-align: center }
.nothing-found :global(svg) { width: 2.25rem; height: 2.25rem; color: var(--primary-text) }
.nothing-found p { color: var(--muted-foreground) }

@media (max-width: 60rem) {
  .explain { grid-template-columns: minmax(0, 1fr) }
}
