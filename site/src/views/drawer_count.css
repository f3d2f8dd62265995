.drawer {
  container-type: inline-size;
  padding: 1rem 1.1rem 0.8rem;
  border-radius: 16px;
  background: linear-gradient(#343a38, #242927);
  box-shadow: inset 0 1px #fff2, 0 6px #131615, 0 16px 28px -12px #0009;
  color: #f2f1ec;
}

header { display: flex; align-items: baseline; justify-content: space-between; gap: 1rem }
output { color: var(--gold); font-size: 1.4rem; font-weight: 700 }
p { margin: 0; color: #bfc5c1; font-size: 0.85rem }

/* Thirty columns divide evenly among five notes and among six coins. */
.slots { display: grid; grid-template-columns: repeat(30, 1fr); margin: 0.6rem -0.25rem }

.slot {
  grid-column: span 5;
  display: grid;
  grid-template-columns: minmax(0, 1fr);
  justify-items: center;
  gap: 0.35rem;
  margin: 0.25rem;
  padding: 0.6rem 0.5rem 0.45rem;
  border-radius: 10px 10px 22px 22px;
  background: #171b1a;
  box-shadow: inset 0 3px 8px #000a, 0 1px #fff1;
  cursor: text;
}

.slot.for-notes { grid-column: span 6; border-radius: 10px }
.slot:focus-within { box-shadow: inset 0 3px 8px #000a, 0 0 0 2px var(--gold) }
.slot :global(input) { width: 100%; text-align: center; font-size: 1.15rem; font-weight: 700 }
.worth { color: #bfc5c1; font-size: 0.8rem }

@container (max-width: 32rem) {
  .slot, .slot.for-notes { grid-column: span 10 }
  .slot.for-notes:nth-child(n + 4) { grid-column: span 15 }
  .slots { --note-height: 4.75rem }
}
