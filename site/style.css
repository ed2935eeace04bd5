@import "stet/look";

/* The red of a concert hall's seats is too close to an error's, so this is the blue of an urtext edition. */
@palette { color: #2f4b8f; gray: warm }

:root {
  --font-heading: "Iowan Old Style", "Palatino Linotype", Palatino, Georgia, serif;
}

/* The frame */
.brand, .wordmark { font-family: var(--font-heading) }
.wordmark { display: flex; gap: .5rem; align-items: center; justify-content: center; font-size: 1.5rem }
.wordmark svg { color: var(--primary-text) }
.lobby { padding-top: 10vh }
.me { display: flex; gap: .5rem; align-items: center; color: inherit; text-decoration: none }

/* Signing in */
.sign-in { width: 100%; max-width: 24rem; margin-inline: auto }
.signed-out { visibility: hidden }
.sign-in-again { width: 26rem; border: 0; background: none; box-shadow: none }
.sign-in-again[open] { display: grid; gap: 1rem }
.sign-in-again > .row { order: -1 }
.sign-in-again::backdrop { background: var(--background) }
fieldset[name=code] { display: contents }

/* Parts that several screens use */
.cards { display: grid; grid-template-columns: repeat(auto-fill, minmax(min(20rem, 100%), 1fr)); gap: 1rem; padding: 0; list-style: none }
.cards > li { position: relative; display: flex; flex-direction: column; gap: .6rem; margin: 0; overflow-wrap: anywhere }
.cards :is(h2, h3) { margin: 0; font-size: 1.25rem }
.facts { display: flex; flex-wrap: wrap; gap: .25rem 1rem; margin: 0; padding: 0; list-style: none; color: var(--muted-foreground) }
.facts li { display: flex; gap: .35rem; align-items: center; margin: 0 }
.field-pair { display: grid; grid-template-columns: 1fr 1fr; gap: 1rem }
.card-link { color: inherit; text-decoration: none }
.card-link::after { content: ""; position: absolute; inset: 0 }
.card:has(.card-link:hover) { border-color: var(--ring) }
.instructions { max-width: 44rem; white-space: pre-line; overflow-wrap: anywhere }
.chips { display: flex; flex-wrap: wrap; gap: .35rem; margin: 0; padding: 0; list-style: none }
.chips > li { margin: 0 }
.field-row { display: grid; gap: .75rem; align-items: start }
@media (min-width: 44rem) { .field-row > button { margin-top: 1.6rem } }

/* An exam's requirements */
.requirement-row { display: flex; flex: 1; gap: .25rem; align-items: center; min-width: 0 }
.requirement-text { display: grid; flex: 1; overflow-wrap: anywhere }
@media (min-width: 44rem) { .requirement-fields { grid-template-columns: 1fr 2fr auto } }

/* A program */
.eyebrow { font-weight: 500; text-decoration: none }
.exam-offer > button { align-self: start; margin-top: auto }
