.picker {
  display: flex;
  flex-wrap: wrap;
  gap: 1rem 2rem;
  align-items: center;
  justify-content: space-between;
}

.missing { display: flex; gap: 1rem; align-items: center }
.missing h1 { margin-block: 0.1rem 0.2rem }

.tile {
  --pictogram-size: 3rem;
  display: grid;
  padding: 0.85rem;
  border: 2px dashed currentColor;
  border-radius: 1rem;
  background: var(--card);
  color: var(--primary-text);
}

.others { display: grid; flex: 0 1 34rem; gap: 0.6rem }
.option { --pictogram-size: 1.4rem; display: flex; flex: 1; gap: 0.6rem; align-items: center }
.option .code { margin-inline-start: auto }

.out-of-stock {
  display: flex;
  flex-wrap: wrap;
  gap: 0.4rem;
  align-items: center;
  font-size: 0.8125rem;
}

.out-of-stock a {
  padding: 0.2rem 0.65rem;
  border: 1px solid var(--border);
  border-radius: 1rem;
  background: var(--card);
  color: inherit;
  text-decoration: none;
}

.out-of-stock a:hover { border-color: var(--ring) }

.out-of-stock a[aria-current] {
  border-color: var(--ring);
  background: var(--selected);
  color: var(--primary-text);
}
