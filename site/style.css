@import "stet/look";

@palette { color: #24476b; gray: warm }

:root {
  --font-heading: Charter, "Iowan Old Style", Georgia, "Liberation Serif", serif;
  --paper: light-dark(#faf3df, #2a2619);

  /* The charts' colors, which a printout keeps. */
  --low: light-dark(#2f6fb3, #6aa7e8);
  --high: light-dark(#d9661f, #f0924f);
  --inside: light-dark(#1f7a4d, #5cc790);
  --inside-wash: color-mix(in srgb, var(--inside) 18%, transparent);
  print-color-adjust: exact;
}

.short-form { max-width: 28rem }
.full-width { max-width: none }
.note {
  --gap: .5rem;
  padding: 1rem 1.25rem;
  border-radius: var(--radius);
  background: var(--paper);
}
.unsaved:not(:has(button, a)) { display: none }
.unsaved:not(:has(button, a)) + * { margin-top: 0 }
.prose { display: grid; gap: .5rem; overflow-wrap: anywhere }
.prose p { margin: 0 }
h1 { overflow-wrap: anywhere }
.toasts { --toasts-inset: 4rem 1rem auto auto }

.sign-in { width: 100%; max-width: 24rem; margin-inline: auto }
.signed-out { visibility: hidden }
.sign-in-again { width: 26rem; border: 0; background: none; box-shadow: none }
.sign-in-again[open] { display: grid; gap: 1rem }
.sign-in-again > .row { order: -1 }
.sign-in-again::backdrop { background: var(--background) }
fieldset[name=code] { display: contents }

input.dollars { width: 100%; min-width: 0; text-align: end; font-variant-numeric: tabular-nums }

/* Two cards side by side, or one above the other if there isn't room. */
.halves {
  display: grid;
  grid-template-columns: repeat(auto-fit, minmax(min(24rem, 100%), 1fr));
  gap: 1rem;
}
.halves > * { align-content: start }

/* A long form's buttons. They stay in view, except on a phone, whose nav is in that place. */
.action-bar { align-items: center; padding-block: .75rem; border-top: 1px solid var(--border) }

@media (min-width: 50rem) {
  .action-bar { position: sticky; bottom: 0; z-index: 2; background: var(--background) }
  :root:has(.action-bar) { scroll-padding-bottom: 6rem }
}

.verdict-success { --verdict: var(--inside) }
.verdict-primary { --verdict: var(--primary-text) }
.verdict-danger { --verdict: light-dark(#b3261e, #f2867e) }
.verdict-warning { --verdict: light-dark(#8f6100, #e3b04b) }

/* A chart that has a row for each adjustment, with the words first and then the drawing. */
.chart-row {
  display: grid;
  grid-template-columns: minmax(0, 2fr) minmax(0, 3fr);
  column-gap: 2rem;
  align-items: center;
}
.chart-group {
  display: flex;
  flex-wrap: wrap;
  align-items: baseline;
  gap: .25rem .75rem;
}
.chart-group, .chart-line {
  margin-block: .75rem .25rem;
  padding-top: .75rem;
  border-top: 1px solid var(--border);
}
.chart-group > *, .chart-row, .chart-row > *, .facts p { margin: 0; overflow-wrap: anywhere }
.facts { display: flex; justify-content: space-between; gap: 1rem; padding-block: .3rem }
.facts small { display: block; color: var(--muted-foreground) }
.facts .badge { margin-inline-end: .5rem }
.entered { flex: none; text-align: end; font-variant-numeric: tabular-nums }

@media (max-width: 50rem) {
  .chart-row { grid-template-columns: minmax(0, 1fr) }
}
