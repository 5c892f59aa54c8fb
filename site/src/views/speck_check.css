.speck-check {
  display: grid;
  grid-template-columns: 396px minmax(0, 1fr);
  gap: 1rem 2rem;
  align-items: center;
  padding: 1rem 1.25rem 1.25rem;
  border-radius: var(--radius);
  background: var(--card);
  box-shadow: 0 0 0 1px var(--border);
}

.follow-up { display: grid; gap: 1rem; max-width: 38rem }

.remedy { display: grid; grid-template-columns: auto 1fr; gap: 0.7rem }
.remedy :global(svg) { margin-top: 0.2rem; color: var(--layer) }

@media (width < 60rem) {
  .speck-check { grid-template-columns: minmax(0, 1fr); padding: 0.9rem }
}
