.needs { display: flex; flex-wrap: wrap; gap: 1rem 2rem; padding: 1rem 1.25rem }
fieldset { display: block; min-width: 0; margin: 0; padding: 0; border: 0 }
legend { margin-bottom: 0.5rem; padding: 0 }
.properties { flex: 1 1 24rem }
.chips { display: flex; flex-wrap: wrap; gap: 0.4rem }

.property {
  display: flex;
  gap: 0.55rem;
  align-items: center;
  padding: 0.45rem 0.75rem 0.45rem 0.6rem;
  border: 1px solid var(--border);
  border-radius: var(--radius);
  font-weight: 600;
  line-height: 1.25;
  cursor: pointer;
}

.property:hover { border-color: var(--ring) }
.property:has(:checked) { border-color: var(--ring); background: var(--selected) }
.property input { margin: 0 }
.property small { display: block; font-size: 0.75rem; font-weight: 400 }

.amounts { display: flex; flex-wrap: wrap; gap: 0.4rem 0.7rem }
.amount { display: flex; gap: 0.35rem; align-items: center; font-weight: 400 }
.amount input { width: 3.6rem; padding-inline: 0.5rem; text-align: end }
.left { margin-top: 0.35rem; font-size: 0.8125rem }
.use-up { margin-top: 0.5rem; font-weight: 400 }

/* It floats, so it can't move what's being clicked, and is clear of a phone's navigation. */
.refusals {
  position: fixed;
  z-index: 10;
  inset: auto 1rem 5rem;
  display: grid;
  gap: 0.5rem;
  width: fit-content;
  margin-inline: auto;
}

.refusals p {
  display: flex;
  gap: 1rem;
  align-items: center;
  justify-content: space-between;
  margin: 0;
  box-shadow: 0 4px 16px rgb(0 0 0 / 0.25);
}

@media print {
  .refusals { display: none }
}

@media (width < 30rem) {
  .needs { padding-inline: 0.9rem }
  .amount input { width: 3.1rem }
}
