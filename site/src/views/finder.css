.finder, .results { display: grid; grid-template-columns: minmax(0, 1fr); gap: 1.25rem }

@media (min-width: 68rem) {
  .results { grid-template-columns: 24rem minmax(0, 1fr); align-items: start }
}
