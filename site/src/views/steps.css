.steps { align-self: stretch; gap: 0.25rem; border: 0; background: none; box-shadow: none }

.steps :global([role="tab"]) {
  height: auto;
  min-height: 3rem;
  padding-inline: 0.8rem;
  border: 0;
  border-radius: 0;
  color: #c5dbd0;
  font-size: 1rem;
}

.steps :global([role="tab"][aria-selected="true"]) { box-shadow: inset 0 -3px var(--gold); color: white }

.leads-count {
  min-width: 1.25rem;
  border-radius: 1rem;
  background: var(--gold);
  color: #2b1e00;
  font-size: 0.78rem;
  font-weight: 700;
  line-height: 1.25rem;
}

.next-step { display: flex; justify-content: end; margin-top: 1.25rem }

@media (max-width: 44rem) {
  .steps { order: 1; width: 100%; justify-content: space-between; gap: 0 }
  .steps :global([role="tab"]) { min-height: 2.75rem; padding-inline: 0.2rem; font-size: 0.9rem }
}
