.safe-screen { display: grid; grid-template-columns: 32rem minmax(0, 1fr); align-items: start; gap: 1.5rem }

button { justify-self: start }
.tick { padding-top: 0.75rem; border-top: 1px dashed var(--input); font-weight: 600 }

@media (max-width: 60rem) {
  .safe-screen { grid-template-columns: minmax(0, 1fr) }
}
