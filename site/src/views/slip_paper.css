.slip {
  container-type: inline-size;
  display: grid;
  grid-template-columns: minmax(0, 1fr);
  gap: 1.1rem;
  padding: 1.5rem clamp(0.75rem, 3vw, 2rem);
  border-top: 6px solid var(--green);
  border-radius: 4px;
  background: white;
  box-shadow: var(--paper-shadow);
  color: var(--foreground);
  font-size: 0.9rem;
  overflow-wrap: anywhere;
}

p, dl, dd, ul, li { margin: 0 }
.slip h2 { font-size: 1.5rem }
h3 { margin: 0 0 0.35rem; color: var(--primary-text); font-size: 0.75rem; letter-spacing: 0.08em; text-transform: uppercase }

header { display: flex; flex-wrap: wrap; align-items: center; justify-content: space-between; gap: 0.75rem 1.5rem }
header dl { display: grid; gap: 0.15rem }
header dl div { display: grid; grid-template-columns: 5.5rem 9.5rem }
header dd { min-height: 1.5em; border-bottom: 1px dotted var(--input) }

.stamp {
  padding: 0.1rem 0.6rem;
  border: 2px solid;
  border-radius: 4px;
  color: var(--destructive);
  letter-spacing: 0.1em;
  text-transform: uppercase;
  rotate: -6deg;
}

.halves { display: grid; grid-template-columns: minmax(0, 4fr) minmax(0, 3fr); gap: 1.1rem 2rem }
.slip :global(:is(th, td)) { height: auto; padding: 0.25rem 0.5rem; font-size: 0.87rem }

.deposit { display: grid; gap: 0.3rem }
.deposit div { display: flex; align-items: baseline; justify-content: space-between; gap: 1rem }
.deposit dt { color: inherit; font: inherit }
.deposit dd { white-space: nowrap }
.subtotal { margin-bottom: 0.6rem; padding-top: 0.3rem; border-top: 1px solid var(--border); font-weight: 700 }
.total { padding-block: 0.4rem; border-top: 1px solid; border-bottom: 4px double; font-size: 1.2rem; font-weight: 700 }
.in-words { margin-top: 0.4rem; font-style: italic }
.in-words::first-letter { text-transform: uppercase }

.statement { display: grid; gap: 0.1rem; margin-top: 0.6rem; padding: 0.6rem 0.8rem; border-left: 4px solid var(--tone); background: var(--tone-soft) }
.statement strong { color: var(--tone); font-size: 1rem }
.safe-heading { margin-top: 1.1rem }
.corrections { padding-inline-start: 1.1rem }

footer { display: grid; grid-template-columns: 1fr 1fr; gap: 2rem; margin-top: 1.75rem; break-inside: avoid }
footer p { padding-top: 0.2rem; border-top: 1px solid; color: var(--muted-foreground) }

@container (max-width: 38rem) {
  .halves { grid-template-columns: minmax(0, 1fr) }
  .slip :global(:is(th, td)) { padding-inline: 0.3rem; font-size: 0.8rem }

  /* The cashier and the float give way, so that the difference is never out of sight. */
  .drawers :global(tr > :is(:nth-child(2), :nth-child(5))) { display: none }
}

@media print {
  .slip { padding-inline: 0; box-shadow: none }
}
