.by-cashier { margin-top: 1.5rem }
header { display: flex; align-items: center; justify-content: space-between; gap: 1rem }
select { width: auto }
.nameless { font-style: italic }
.muted { font-size: 0.85rem }
.by-cashier :global(tbody tr > *) { white-space: normal; overflow-wrap: anywhere }

@media screen and (max-width: 44rem) {
  .by-cashier.panel { padding-inline: 0.5rem }
  .by-cashier :global(:is(th, td)) { padding-inline: 0.3rem; font-size: 0.8rem }
}
