.time-bar { position: relative; display: flex; height: 1.1rem; margin-bottom: 1.3rem; border-radius: .25rem; background: var(--secondary) }
.segment { position: relative; flex: none; border-inline-end: 2px solid var(--card); border-radius: .25rem; background: var(--primary); transition: width .2s }
.segment.extra { background: color-mix(in srgb, var(--primary) 40%, var(--card)) }
.allowed { position: absolute; inset-block: -.3rem; border-inline: 2px solid var(--success-mark); background: color-mix(in srgb, var(--success-mark) 18%, transparent) }

/* The two labels lean away from each other, so that they can't overlap. */
.limit { position: absolute; top: 1.4rem; translate: -100%; color: var(--muted-foreground); font-size: .75rem }
.limit.last { translate: 0 }
