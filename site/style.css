@import "stet/look";

@palette { color: #0b7670 }

:root {
  --radius: 10px;
  --font-heading: "Iowan Old Style", Charter, Georgia, "Liberation Serif", serif;
}

@media screen {
  body { background: light-dark(#f3f6f5, #0e1211) }
}

.shell { --gutter: clamp(1rem, 3vw, 2.5rem) }
.shell > header { padding-inline: max(var(--gutter), (100vw - 88rem) / 2 + var(--gutter)) }
main.flow { max-width: 88rem; padding-top: 1.5rem; padding-inline: var(--gutter) }

:where(main) :where(p, h1, h2, h3, h4) { margin: 0 }
main > .alert { max-width: none; margin-bottom: 1.25rem }
h1 { font-size: clamp(1.6rem, 4vw, 2.15rem); line-height: 1.1 }
h2 { font-family: var(--font-heading); font-size: 1.4rem }
h3 { font-family: var(--font-sans); font-size: 1rem }

.eyebrow {
  max-width: none;
  color: var(--muted-foreground);
  font: 600 0.75rem/1.3 var(--font-sans);
  letter-spacing: 0.05em;
  text-transform: uppercase;
}

.code { color: var(--muted-foreground); font: 0.75rem ui-monospace, monospace; white-space: nowrap }
.strong { font-weight: 700 }
.two-lines { display: inline-grid; padding-block: 0.2rem; line-height: 1.35 }
.two-lines small { color: var(--muted-foreground); font-weight: 400 }

/* Each verdict has one color everywhere. Unknown is violet, so it doesn't read as good or bad. */
.tone-fits { --tone: var(--success); --tone-soft: var(--success-soft) }
.tone-changes { --tone: var(--warning); --tone-soft: var(--warning-soft) }
.tone-unknown { --tone: light-dark(#6544b8, #c3b1f7); --tone-soft: light-dark(#f1edfd, #2b2443) }
.tone-blocked { --tone: var(--destructive); --tone-soft: var(--destructive-soft) }

@media print {
  .shell > header { display: none }
  main.flow { padding: 0 }
}
