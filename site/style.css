@import "stet/look";

/* This is the blue of an urtext edition's cover. It leaves green and amber free to say what's met. */
@palette { color: #2f4b8f; gray: warm }

:root {
  --font-heading: "Iowan Old Style", "Palatino Linotype", Palatino, Georgia, serif;
}

/* The frame */
.brand, .wordmark { font-family: var(--font-heading) }
.wordmark { display: flex; gap: .5rem; align-items: center; justify-content: center; font-size: 1.5rem }
.wordmark svg { color: var(--primary-text) }
.lobby { max-width: 28rem; padding: 10vh 1rem 2rem; margin-inline: auto }
.refusal { display: grid; gap: 1rem; justify-items: center; padding: 15vh 1rem; text-align: center }
@media print { .shell > header { display: none } }
.masthead { display: grid; gap: .5rem; max-width: 24rem; margin-inline: auto; text-align: center }
.me { display: flex; gap: .5rem; align-items: center; color: inherit; text-decoration: none }

/* Where the top bar shows the person's name, only that gives way. */
@media (min-width: 48rem) {
  .shell > header > .row, .me { flex-wrap: nowrap; min-width: 0 }
  .shell > header > :not(.row), .shell > header button, .me > :not(.wide-only) { flex-shrink: 0 }
  .me > .wide-only { overflow: hidden; text-overflow: ellipsis; white-space: nowrap }
}

/* Signing in */
.signed-out { visibility: hidden }
.sign-in-again { width: 26rem; border: 0; background: none; box-shadow: none }
.sign-in-again[open] { display: grid; gap: 1rem }
.sign-in-again > .row { order: -1 }
.sign-in-again::backdrop { background: var(--background) }
fieldset[name=code] { display: contents }

/* Parts that several screens use */
hgroup, dialog, .tick, [role=tooltip] { min-width: 0; overflow-wrap: anywhere }
hgroup > .facts { margin-top: .4rem }
.cards { display: grid; grid-template-columns: repeat(auto-fill, minmax(min(20rem, 100%), 1fr)); gap: 1rem; padding: 0; list-style: none }
.cards > li { position: relative; display: flex; flex-direction: column; gap: .6rem; margin: 0; overflow-wrap: anywhere }
.cards :is(h2, h3) { margin: 0; font-family: var(--font-heading); font-size: 1.25rem }
.facts { display: flex; flex-wrap: wrap; gap: .25rem 1rem; margin: 0; padding: 0; list-style: none; color: var(--muted-foreground) }
.facts li { display: flex; gap: .35rem; align-items: center; margin: 0 }
.field-pair { display: grid; grid-template-columns: 1fr 1fr; gap: 1rem }
.card-link { color: inherit; text-decoration: none }
.card-link::after { content: ""; position: absolute; inset: 0 }
.card:has(.card-link:hover) { border-color: var(--ring) }
.instructions { max-width: 44rem; white-space: pre-line; overflow-wrap: anywhere }
.chips { display: flex; flex-wrap: wrap; gap: .35rem; margin: 0; padding: 0; list-style: none }
.chips > li { max-width: 100%; margin: 0; white-space: normal }
.add-form { max-width: none }
.field-row { display: grid; gap: .75rem; align-items: start }
@media (min-width: 44rem) { .field-row > button { margin-top: 1.6rem } }

/* Stet's note of someone else's edit can't isolate the name that it quotes. So catalogs/en.json puts the name last, and it ends a line. */
.field-error:has(> button) > :first-child { display: block }

/* An exam's requirements */
.requirement-row { display: flex; flex: 1; gap: .25rem; align-items: center; min-width: 0 }
.requirement-text { display: grid; flex: 1; overflow-wrap: anywhere }
@media (min-width: 44rem) { .requirement-fields { grid-template-columns: 1fr 2fr auto } }

/* A program */
.write-to { min-width: 0; overflow-wrap: anywhere }
.eyebrow { font-weight: 500; text-decoration: none }
.exam-offer > button { align-self: start; margin-top: auto }
.workbench { display: grid; gap: 2rem; align-items: start }
.workbench > section { min-width: 0; margin: 0; padding: 0; border: 0 }
@media (min-width: 64rem) {
  .workbench { grid-template: auto 1fr / minmax(0, 6fr) minmax(0, 5fr) }

  /* The teacher can watch the matching change while ticking a piece far down the list. */
  .findings { position: sticky; top: 4.5rem; grid-area: 1 / 2 / span 2 }
}

/* Its pieces */
.pieces { margin: 0; padding: 0; list-style: none }
.pieces.fixed { display: grid; gap: .5rem }
.pieces.fixed > li { margin: 0; padding: .4rem 1rem; border: 1px solid var(--border); border-radius: var(--radius); background: var(--card) }
.piece { display: grid; flex: 1; grid-template-columns: minmax(0, 1fr) auto; gap: .5rem; align-items: start; min-width: 0; padding-block: .4rem }
.piece-name { overflow-wrap: anywhere }
.piece-name h3 { margin: 0; font-family: var(--font-heading); font-size: 1.2rem }
.piece-name p { margin: 0 }
.piece-name > *, .could-go { overflow: clip; overflow-clip-margin: .15em }  /* Stacked accents could otherwise be drawn over a piece's length. */
.piece-buttons { display: flex; align-items: center; justify-content: end }
.piece-ticks, .piece-ticks > [role=group] { display: flex; flex-wrap: wrap; gap: .35rem; align-items: center }
.piece-ticks { grid-column: 1 / -1; font-size: .85rem }
.tick { display: inline-flex; gap: .35rem; align-items: center; margin: 0; padding: .15rem .6rem; border: 1px dashed var(--input); border-radius: 1rem; color: var(--muted-foreground); font-size: inherit; font-weight: 400 }
label.tick { cursor: pointer }
label.tick:not(:has(:checked)) { border: 1px solid var(--border) }
.tick:has(:checked) { color: var(--foreground) }
.tick.counted { border: 1px solid var(--success-mark); background: var(--success-soft); color: var(--success); font-weight: 500 }
.piece-mark { display: flex; flex-wrap: wrap; grid-column: 1 / -1; gap: .25rem .75rem; align-items: center; font-size: .85rem }
.meant-for { display: inline-flex; gap: .35rem; align-items: center; color: var(--primary-text); font-weight: 500 }
.piece-mark :is(button, [role=option], span) { height: auto; text-align: start; white-space: normal; overflow-wrap: anywhere }
.to-review { display: flex; flex-basis: 100%; gap: .75rem; align-items: center; margin: 0 }
.to-review button { font-size: inherit }
.lock[aria-pressed=true] { background: var(--primary); color: var(--primary-foreground) }
@media (min-width: 44rem) { .piece-fields { grid-template-columns: 2fr 3fr 5rem } }
.reserves { margin-top: 1rem }
.reserves .pieces.fixed > li { border-style: dashed; background: none }

/* Why it falls short */
.shortage { display: grid; grid-template-columns: auto minmax(0, 1fr); gap: .35rem .6rem; padding: .85rem 1rem; border-radius: var(--radius); background: var(--warning-soft); overflow-wrap: anywhere }
.shortage > svg { margin-top: .2rem; color: var(--warning) }
.shortage > :not(svg) { grid-column: 2; margin: 0 }
.shortage h3 { font-family: var(--font-sans); font-size: 1rem }
.shortage ul { padding-inline-start: 1.1rem; font-family: var(--font-heading); font-style: italic }

/* A suggestion */
.suggestion dl { display: grid; grid-template-columns: repeat(auto-fit, minmax(10rem, 1fr)); gap: .75rem; margin: 0 }
.suggestion dt { color: var(--muted-foreground); font-size: .85rem }
.suggestion dd { margin: 0 }
.suggestion .number { flex: none }

/* How it stands */
.summary { display: grid; gap: 1rem 2.5rem }
.summary > div { display: grid; gap: .75rem; align-content: start; min-width: 0; margin: 0 }
@media (min-width: 44rem) { .summary { grid-template-columns: 2fr 3fr } }
.figure { margin: 0; color: var(--muted-foreground) }
.figure strong { color: var(--foreground); font-family: var(--font-heading); font-size: 1.9rem; font-variant-numeric: lining-nums; line-height: 1 }
.figure .badge { margin-inline-start: .35rem }
.could-go { margin: 0; font-size: .875rem; overflow-wrap: anywhere }
.pips { display: flex; gap: .25rem }
.pips > span { flex: 1; height: 1.1rem; border: 1px dashed var(--warning-mark); border-radius: .25rem }
.pips > .met { border: 0; background: var(--success-mark) }
.program-card .pips > span { height: .6rem }
.program-card .row { justify-content: space-between; margin: 0 }

/* Its remarks */
.remarks { display: grid; gap: 1rem; margin: 0; padding: 0; list-style: none }
.remarks:empty { display: none }
.remarks li { display: grid; grid-template-columns: auto minmax(0, 1fr); gap: .75rem; margin: 0 }
.byline { display: grid; grid-template-columns: auto minmax(0, auto) auto; gap: .5rem; align-items: baseline; justify-content: start }
.byline strong { overflow-wrap: anywhere }
.remarks :is(strong, p) { overflow: clip }  /* Stacked accents could otherwise be drawn over a mark. */
.remarks time { font-size: .85rem }
.remarks p { margin: 0; white-space: pre-line; overflow-wrap: anywhere }
