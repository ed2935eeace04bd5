.chart { --left: 36%; --gap: 18%; position: relative }
svg { position: absolute; inset-inline-start: var(--left); width: var(--gap); height: 100% }
path { fill: none; stroke: var(--input); stroke-width: 1.5; stroke-dasharray: 4 4; vector-effect: non-scaling-stroke }
path.counted { stroke: var(--success-mark); stroke-width: 2.5; stroke-dasharray: none }
path.competing { stroke: var(--warning-mark); stroke-width: 2.5 }

ul { margin: 0; padding: 0; list-style: none }
li { display: grid; grid-template-columns: var(--left) minmax(0, 1fr); column-gap: var(--gap); height: 3.4rem; margin: 0; padding-block: .25rem }

.chart-requirement, .chart-piece { min-width: 0; padding-inline: .6rem; border: 1px solid var(--border); border-radius: var(--radius); background: var(--card); font-size: .875rem; line-height: 1.25 }
.chart-requirement { display: flex; gap: .4rem; align-items: center; font-weight: 500 }
.chart-requirement :global(svg) { flex: none; color: var(--success) }
.chart-requirement > span { display: -webkit-box; overflow: hidden; overflow-wrap: anywhere; -webkit-box-orient: vertical; -webkit-line-clamp: 2 }
.chart-piece { display: grid; align-content: center }
.chart-piece > * { overflow: hidden; text-overflow: ellipsis; white-space: nowrap }
.chart-piece small { color: var(--muted-foreground) }

li.competing > span { border-color: var(--warning-mark); background: var(--warning-soft) }
li.competing :global(svg) { color: var(--warning) }
li.competing > .missing { border-style: dashed; background: none; color: var(--warning) }
.extra .chart-requirement { border-color: transparent; background: none; color: var(--muted-foreground); font-weight: 400 }

.legend { display: flex; flex-wrap: wrap; gap: .25rem 1.25rem; color: var(--muted-foreground); font-size: .8rem }
.legend span::before { content: ""; display: inline-block; width: 1.5rem; margin-inline-end: .4rem; border-top: 2px dashed var(--input); vertical-align: middle }
.legend .counted::before { border-top: 3px solid var(--success-mark) }
.legend .competing::before { border-top: 3px solid var(--warning-mark) }
