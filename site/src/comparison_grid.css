.desk { display: grid; grid-template-columns: minmax(0, 1fr); gap: 1.25rem; align-items: start }
aside h2 { margin-bottom: .5rem }

.grid {
  display: grid;
  grid-auto-flow: column;
  grid-template-columns: minmax(9.5rem, .6fr);
  grid-auto-columns: minmax(14rem, 1fr);
  overflow-x: auto;
  scroll-padding-inline-start: 10rem;
  border: 1px solid var(--border);
  border-radius: var(--radius);
  overflow-wrap: anywhere;
}

.column { display: grid; grid-row: 1 / -1; grid-template-rows: subgrid; background: var(--card) }
.column + .column { border-inline-start: 1px solid var(--border) }
.column > * { margin: 0; padding: .4rem .75rem }
.column > * + * { border-top: 1px solid var(--border) }
.house { position: sticky; inset-inline-start: 0; z-index: 1; background: var(--muted) }

small { display: block; color: var(--muted-foreground) }
.heading { display: grid; align-content: start; padding-block: .75rem }
.cell { display: flex; flex-wrap: wrap; align-items: center; gap: .25rem .5rem }
.cell > span { flex: 1 1 4.5rem }
.cell:not(:has(:global(input))) > span { flex-basis: 100% }
.cell :global(input) { width: 6.25rem }
.same { color: var(--muted-foreground) }
.phone-label { display: none }

.foot {
  display: grid;
  grid-template-columns: auto auto;
  align-content: start;
  align-items: baseline;
  gap: .15rem .5rem;
  padding-block: .75rem;
}
.foot :global(dd) { margin: 0; text-align: end; font-variant-numeric: tabular-nums }

.foot :global(dt) { white-space: nowrap }

/* Six sales fit in 1,280 pixels, with each total below its label. */
@media (width > 40rem) {
  .crowded .grid { grid-auto-columns: minmax(10rem, 1fr) }
  .crowded .column > * { padding-inline: .5rem }
  .crowded .cell > span { flex-basis: 100% }
  .crowded .cell :global(input) { width: 100% }
  .crowded .cell :global(.badge) { white-space: normal }
  .crowded .foot { grid-template-columns: minmax(0, 1fr) }
}

@media (min-width: 75rem) {
  .roomy { grid-template-columns: 17rem minmax(0, 1fr) }
}

@media (max-width: 40rem) {
  .grid { display: flex; flex-direction: column; gap: 1rem; border: 0 }
  .column {
    display: block;
    position: static;
    border: 1px solid var(--border);
    border-radius: var(--radius);
  }
  .same, .house .foot { display: none }
  .house { display: grid; grid-template: none / 1fr 1fr }
  .house .heading { grid-column: 1 / -1 }
  .phone-label { display: block }
}
