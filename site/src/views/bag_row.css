.transfer {
  display: grid;
  grid-template-columns: minmax(0, 1fr) auto 9.25rem;
  align-items: center;
  gap: 0.4rem;
}

input { min-width: 0 }
button { color: var(--muted-foreground) }
