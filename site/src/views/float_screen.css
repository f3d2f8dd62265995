.floats { display: grid; gap: 1rem }
p, h3 { margin: 0 }
h3 { font-size: 1.05rem }
h3 small { color: var(--muted-foreground); font-weight: 400 }

header { display: flex; flex-wrap: wrap; align-items: baseline; justify-content: space-between; gap: 0.25rem 1.5rem }
.plan { align-items: end; row-gap: 0.75rem }
.plan hgroup { flex: 1 1 20rem }
.plan label { width: 9.5rem }
.mix { display: grid; gap: 0.4rem; font-weight: 500 }

ul { display: grid; grid-template-columns: repeat(11, 1fr); gap: 0.4rem; margin: 0; padding: 0; list-style: none }

li {
  display: grid;
  justify-items: center;
  margin: 0;
  padding: 0.5rem 0.2rem 0.4rem;
  border-radius: 8px;
  background: var(--selected);
  color: var(--muted-foreground);
  font-size: 0.82rem;
}

.sample { display: grid; place-items: center; height: 4.2em; font-size: 0.68rem }
.sample :global(.note) { display: flex; justify-content: space-evenly; width: 6.5em; height: 3.4em }
.sample :global(.note i) { font-size: 1.6em }
.leave b { color: var(--foreground); font-size: 1.3rem }
.all-banked { background: var(--muted) }
.all-banked .leave b { color: inherit }

.caution { display: flex; align-items: center; gap: 0.5rem; color: var(--warning); font-weight: 500 }
.caution :global(svg) { flex: none }

@media (max-width: 60rem) {
  ul { grid-template-columns: repeat(auto-fill, minmax(4.6rem, 1fr)) }
}
