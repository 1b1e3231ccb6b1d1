.grids { display: flex; flex-wrap: wrap; gap: 1.25rem }
.fit-grid { flex-grow: 1; min-width: 0; padding: 1rem 1.1rem }
.fit-grid :global(th:not(:first-child)) { width: 7rem }

.fit-grid h2 {
  --pictogram-size: 1.75rem;
  display: flex;
  gap: 0.4rem;
  align-items: center;
  font-size: 1.2rem;
}

.fit-grid h2 :global(svg) { color: var(--primary-text) }
.fit-grid :global(:is(th, td)) { height: auto; padding: 0.2rem; border: 0; white-space: normal }
.fit-grid :global(th) { padding-block: 0.5rem }

.fit {
  display: grid;
  gap: 0;
  width: 100%;
  min-width: 5.75rem;
  padding: 0.35rem 0.25rem;
  border: 1px solid transparent;
  background: var(--tone-soft);
  color: var(--tone);
  font-size: 0.8125rem;
}

.fit span { display: flex; gap: 0.25rem; align-items: center; justify-content: center }
.fit small { color: inherit; font-size: 0.6875rem }
.fit.tone-unknown { border: 1px dashed var(--tone); background: none }
.fit:hover { border: 1px solid var(--tone) }
