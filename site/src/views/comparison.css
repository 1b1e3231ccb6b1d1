@media screen {
  .comparison {
    display: grid;
    grid-template-columns: minmax(0, 1fr);
    gap: 1.5rem;
    align-items: start;
  }
}

@media screen and (min-width: 68rem) {
  .comparison { grid-template-columns: 15rem minmax(0, 1fr) }
  .controls { position: sticky; top: 4.75rem }
}

@media print {
  .controls { display: none }
}
