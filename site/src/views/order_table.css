.figure { display: inline-grid; padding-block: 0.2rem; line-height: 1.35 }
.figure small { color: var(--muted-foreground); font-weight: 400 }
.main { font-weight: 700 }
