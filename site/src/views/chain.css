.chain {
  --wire: 2px solid var(--input);
  --reach: 1.9rem;
  padding-block: 0.7rem;
  border-top: 1px solid var(--border);
}

.root {
  display: flex;
  gap: 0.5rem;
  align-items: center;
  padding: 0.55rem 0.7rem;
  border-radius: var(--radius);
  background: var(--primary);
  color: var(--primary-foreground);
}

.root h4 { color: inherit; font-size: 0.875rem; line-height: 1.3 }
.stand-in { margin-top: 0.15rem; font-size: 0.8125rem; line-height: 1.3 }
.alone { padding: 0.5rem 1rem }

/* Where there's little room, each branch hangs below its parent. */
.branches { margin: 0 0 0 1.1rem; padding: 0; list-style: none }
.branches > li { position: relative; margin: 0; padding: 0.35rem 0 0 var(--reach) }

.branches > li::before {
  content: "";
  position: absolute;
  inset: 0 auto 0 0;
  border-left: var(--wire);
}

.branches > li:last-child::before { height: 1.5rem }

.companion {
  --pictogram-size: 1.6rem;
  --wire-top: 1.1rem;
  position: relative;
  display: flex;
  gap: 0.55rem;
  align-items: center;
  padding: 0.3rem 0.6rem 0.3rem 1.1rem;
  border: 1px solid var(--tone);
  border-radius: var(--radius);
  background: var(--tone-soft);
  color: var(--tone);
}

.tone-fits > .companion { border-color: var(--border); background: none }
.tone-unknown > .companion { border-style: dashed }

.companion::before {
  content: "";
  position: absolute;
  top: calc(var(--wire-top) - 1px);
  right: 100%;
  width: var(--reach);
  border-top: var(--wire);
}

.tone-unknown > .companion::before { border-top-style: dotted }

.sign {
  position: absolute;
  top: var(--wire-top);
  left: 0;
  display: grid;
  place-items: center;
  width: 1.25rem;
  height: 1.25rem;
  border-radius: 50%;
  background: var(--tone);
  color: var(--card);
  font-size: 0.7rem;
  translate: -50% -50%;
}

.words { flex: 1; color: var(--foreground); line-height: 1.3 }
.words em { color: var(--tone); font-style: normal; font-weight: 600; white-space: nowrap }
.words del, .words small { display: block; color: var(--muted-foreground); font-size: 0.78rem }
.words .marks { font-weight: 600 }
.words .link { display: block; font-size: 0.8125rem }

/* With more room, the first two steps run from left to right. */
@container (width >= 44rem) {
  .chain { display: grid; grid-template-columns: 10rem 1fr; align-items: center }
  .chain > .branches > li { display: grid; grid-template-columns: 1fr 1.1fr; align-items: center }

  .chain > .branches, .chain > .branches > li > .branches {
    position: relative;

    &::before {
      content: "";
      position: absolute;
      top: calc(50% - 1px);
      right: 100%;
      width: 1.1rem;
      border-top: var(--wire);
    }

    & > li { padding-block: 0.175rem }
    & > li:first-child::before { top: calc(50% - 1px) }
    & > li:last-child::before { bottom: calc(50% - 1px); height: auto }
    & > li > .companion { --wire-top: 50% }
  }
}
