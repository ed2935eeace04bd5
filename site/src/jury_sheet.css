.sheet, .sheet-buttons { width: 100%; max-width: 46rem; margin-inline: auto }
.sheet { padding: clamp(1.25rem, 6vw, 4rem); border: 1px solid var(--border); background: var(--card); font-family: var(--font-heading); font-size: 1.1rem; overflow-wrap: anywhere }
hgroup, footer { display: grid; gap: .35rem; text-align: center }
h1 { font-size: 2.2rem }
p { margin: 0 }

ol { margin-block: 2rem; padding: 1rem 0; border-block: 3px double var(--input); list-style: none }
li { display: grid; grid-template-columns: 28% minmax(0, 1fr) auto; gap: .1rem 1rem; margin: 0; padding-block: .7rem; break-inside: avoid }
li small { grid-column: 2; color: var(--muted-foreground); font-family: var(--font-sans); font-size: .7rem; letter-spacing: .08em; text-transform: uppercase }
li .awaiting { justify-self: start; padding-inline: .4em; border: 1px solid; color: var(--warning); font-weight: 600 }

@media print {
  .sheet-buttons { display: none }
  .sheet { padding: 0; border: 0 }
}
