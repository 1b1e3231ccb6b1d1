@media screen {
  .memo {
    padding: clamp(1rem, 3.5vw, 2.75rem);
    border-top: 4px solid var(--primary);
    border-radius: 4px;
    background: var(--card);
    box-shadow: 0 1px 2px #0002, 0 8px 28px #0001;
  }
}

h1 { margin-block: 0.5rem 0.75rem }
.situation, .note { max-width: 48rem; margin-bottom: 1rem }

.note {
  padding-inline-start: 0.8rem;
  border-inline-start: 3px solid var(--ring);
  overflow-wrap: anywhere;
  white-space: pre-wrap;
}

.options { margin-bottom: 1.75rem }
.options :global(th) { color: var(--foreground); font-weight: 700; white-space: normal }
.options :global(td) { flex-basis: 100%; vertical-align: top }

/* On a phone, each cell has its column's heading above it, and a split's takes several lines. */
.options :global(td)::before { white-space: normal }

.options :global(tr) { break-inside: avoid }

@media (min-width: 40rem) {
  .options :global(td) { height: auto; padding-block: 0.5rem }
  .options :global(th) { padding-block: 0.5rem; vertical-align: bottom }
  .options :global(table) { table-layout: fixed }
  .options :global(th:first-child) { width: 19% }
}

.topic { display: grid; line-height: 1.35 }
.topic small { color: var(--muted-foreground); font-weight: 400 }
.lines { display: grid; gap: 0.35rem; margin: 0; padding: 0; line-height: 1.35; list-style: none }
.lines li { display: flex; gap: 0.4rem; margin: 0 }
.sign { flex: none; color: var(--tone) }

.decision { break-inside: avoid }
.boxes { display: grid; gap: 0.5rem; margin-block: 0.9rem 3rem; padding: 0; list-style: none }
.boxes li { display: flex; gap: 0.6rem; align-items: center; margin: 0 }
.boxes li::before { content: ""; flex: none; width: 1rem; height: 1rem; border: 1px solid }
.signature { display: grid; grid-template-columns: 2fr 2fr 1fr; gap: 1.5rem; max-width: none }
.signature span { padding-top: 0.25rem; border-top: 1px solid; color: var(--muted-foreground) }

@media print {
  .memo, .options :global(:is(th, td)) { font-size: 9pt }
  .options :global(td) { padding-block: 0.25rem }
  .topic small { font-size: 7.5pt }
}
