.ranking { display: grid; gap: 0.5rem }

.top {
  display: flex;
  flex-wrap: wrap;
  gap: 0.5rem;
  align-items: center;
  justify-content: space-between;
}

h3 { margin-top: 0.6rem }

.candidate, .split-card {
  position: relative;
  display: flex;
  gap: 0.75rem;
  padding: 0.85rem 1rem 0.85rem 0.85rem;
  border: 1px solid var(--border);
  border-radius: var(--radius);
  background: var(--card);
}

.split-card { margin-bottom: 0.75rem }
.better { color: var(--success); font-weight: 700 }
.group { margin-top: 0.25rem }

.place, .emblem {
  display: grid;
  flex: none;
  place-items: center;
  width: 1.6rem;
  height: 1.6rem;
  border-radius: 50%;
  background: var(--secondary);
  font-weight: 700;
}

.facts { display: grid; flex: 1; gap: 0.35rem; min-width: 0; font-size: 0.8125rem }

.name {
  position: static;
  padding: 0;
  background: none;
  font-size: 1rem;
  font-weight: 700;
  text-align: start;
}

/* The name's button covers the whole card. */
.name::after { content: ""; position: absolute; z-index: 1; inset: 0; cursor: pointer }
.candidate:hover, .split-card:hover { border-color: var(--ring) }
.candidate.open, .split-card.open { border-color: var(--ring); box-shadow: 0 0 0 1px var(--ring) }
.open .place, .open .emblem { background: var(--primary); color: var(--primary-foreground) }

.differences { margin-top: -0.3rem }

.track {
  position: relative;
  height: 0.45rem;
  margin-block: 0.25rem 0.7rem;
  border-radius: 1rem;
  background: var(--secondary);
}

.bar { height: 100%; border-radius: inherit; background: var(--chart-1); transition: width 0.25s }
.short .bar { background: var(--warning-mark) }
.tick { position: absolute; inset-block: -0.15rem; border-left: 2px solid var(--foreground) }

.tick span {
  position: absolute;
  top: 100%;
  translate: -55%;
  color: var(--muted-foreground);
  font-size: 0.6875rem;
}

.ruled-out { margin: 0; padding: 0; list-style: none }

.ruled-out li {
  display: flex;
  flex-wrap: wrap;
  gap: 0 1rem;
  align-items: baseline;
  justify-content: space-between;
  padding-block: 0.45rem;
  border-top: 1px solid var(--border);
}
