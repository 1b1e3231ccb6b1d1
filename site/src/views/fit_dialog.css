.pair {
  --pictogram-size: 2.75rem;
  display: grid;
  grid-template-columns: 1fr auto 1fr;
  gap: 0.5rem;
  align-items: center;
  padding: 1rem 0.75rem;
  border-radius: var(--radius);
  background: var(--muted);
}

.pair > div {
  display: grid;
  gap: 0.35rem;
  align-self: start;
  justify-items: center;
  font-weight: 600;
  text-align: center;
}

.source { margin-top: 0.5rem; text-align: center }
