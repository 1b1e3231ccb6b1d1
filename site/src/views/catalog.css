.item { --pictogram-size: 1.75rem; display: flex; gap: 0.7rem; align-items: center }
.item :global(svg) { color: var(--primary-text) }
.item a { font-weight: 700 }
