.pictogram {
  flex: none;
  width: var(--pictogram-size, 2rem);
  height: var(--pictogram-size, 2rem);
  fill: none;
  stroke: currentColor;
  stroke-linecap: round;
  stroke-linejoin: round;
  stroke-width: 1.6;
}
