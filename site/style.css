@import "stet/look";

@palette { color: #0b6b47; gray: warm }

:root {
  --radius: 10px;
  --font-size: 15px;
  --counter: light-dark(#f1ece1, #171815);
  --paper: light-dark(#fffefa, #242521);
  --paper-shadow: 0 1px 2px #0002, 0 8px 24px -12px #0004;
  --green: #0c3b2b;
  --gold: #f4b832;
}

html, body { background: var(--counter); font-variant-numeric: tabular-nums }

main h2 { margin: 0; font-size: 1.1rem }
dialog.confirm p { white-space: pre-line }

.app > main, .masthead, .example-notice { padding-inline: max(1rem, 50% - 37rem) }
.app > main { max-width: none; padding-block: 1.25rem 3rem }

.masthead {
  display: flex;
  flex-wrap: wrap;
  align-items: center;
  gap: 0 2rem;
  min-height: 3.75rem;
  background: var(--green);
  color: white;
}

.masthead h1 { display: flex; align-items: center; gap: 0.5rem; margin: 0; font-size: 1.3rem }
.masthead h1 svg { color: var(--gold) }

.tools { display: flex; align-items: center; gap: 0.25rem; margin-inline-start: auto; background: none }
.tools span { margin-inline-end: 0.75rem }

.example-notice {
  display: flex;
  flex-wrap: wrap;
  align-items: center;
  justify-content: space-between;
  gap: 0.4rem 1rem;
  padding-block: 0.45rem;
  background: light-dark(#fbe5ad, #45370f);
}

.example-notice p { margin: 0 }
.example-notice button { background: var(--paper) }

.panel > p { margin: 0 }

.panel {
  display: grid;
  gap: 0.75rem;
  padding: 1.1rem 1.25rem;
  border-radius: var(--radius);
  background: var(--paper);
  box-shadow: var(--paper-shadow);
}

/* A till's status has the same colour wherever it shows. */
[data-status] { --tone: var(--muted-foreground); --tone-soft: var(--secondary) }
[data-status="balanced"] { --tone: var(--success); --tone-soft: var(--success-soft) }
[data-status="short"] { --tone: var(--destructive); --tone-soft: var(--destructive-soft) }
[data-status="over"] { --tone: var(--warning); --tone-soft: var(--warning-soft) }

.verdict { color: var(--tone); font-weight: 600; white-space: nowrap }

.repeated {
  margin: 0;
  padding: 0.5rem 0.8rem;
  border-left: 4px solid var(--warning);
  background: var(--warning-soft);
  font-weight: 600;
  overflow-wrap: anywhere;
}

.amount input { min-width: 0; text-align: end }

.slip-screen { display: grid; grid-template-columns: minmax(0, 1fr) 19rem; align-items: start; gap: 1.5rem }

.app tr { --row-background: transparent }

@media screen and (max-width: 44rem) {
  .masthead { padding-top: 0.5rem }
  .example-notice { font-size: 0.9rem }
  .past-days.panel { padding-inline: 0.5rem }
  .past-days .link { height: auto; white-space: normal; text-align: start }
  .past-days tr > :nth-child(2) { display: none }
  .past-days :is(th, td) { padding-inline: 0.3rem; font-size: 0.8rem }
}

@media (max-width: 60rem) {
  .slip-screen { grid-template-columns: minmax(0, 1fr) }
}

@media print {
  html, body { background: white }
  .masthead, .example-notice, .screen-only { display: none }
  .app > main { padding: 0 }
  .slip-screen { display: block }
}
