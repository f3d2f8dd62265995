.till-picker { display: flex; flex-wrap: wrap; align-items: center; gap: 0.75rem; margin-bottom: 1rem }

.till-picker :global([role="tablist"]) {
  flex: 0 1 auto;
  flex-wrap: wrap;
  gap: 0.75rem;
  padding: 3px;
  margin: -3px;
  border: 0;
  box-shadow: none;
}

.till-picker :global([role="tab"]) {
  display: grid;
  justify-content: start;
  gap: 0.1rem;
  min-width: 10.5rem;
  height: auto;
  padding: 0.6rem 0.9rem;
  border: 1px solid var(--border);
  border-radius: var(--radius);
  background: var(--paper);
  color: var(--foreground);
  text-align: start;
}

.till-picker :global([role="tab"][aria-selected="true"]) {
  border-color: var(--ring);
  box-shadow: 0 0 0 2px var(--ring);
}

.till-picker small { color: var(--muted-foreground); font-weight: 400 }

.till-form {
  display: grid;
  grid-template-columns: minmax(0, 1fr) 28rem;
  align-items: start;
  gap: 1.5rem;
}

.next-till { background: var(--paper); box-shadow: 0 0 0 1px var(--border) }
.cashier { display: flex; align-items: center; gap: 0.75rem; margin-inline-end: auto }

@media (max-width: 64rem) {
  .till-form { grid-template-columns: minmax(0, 1fr) }
}

@media (max-width: 44rem) {
  .till-picker { gap: 0.4rem; margin-bottom: 0.5rem }
  .till-picker :global([role="tablist"]) { flex: 1 0 100%; display: grid; grid-template-columns: 1fr 1fr; gap: 0.5rem }
  .till-picker :global([role="tab"]) { min-width: 0; overflow: hidden }
}
