hgroup { margin-top: 1rem }
input:not([type=checkbox]) { width: 100%; min-width: 0 }
textarea { min-height: 8rem }
.add { justify-self: start; align-self: start }

.feature {
  display: grid;
  grid-template-columns: 1fr 1fr auto;
  gap: .5rem;
  align-items: start;
  flex: 1;
}

.sale-heading { display: grid; grid-template-columns: 1fr minmax(7rem, 20%) auto; gap: .5rem }
.sale-heading > button { margin-top: 1.6rem }

.comparison {
  display: grid;
  grid-template-columns: 16rem 1fr;
  gap: .25rem 1rem;
  align-items: center;
  padding-block: .4rem;
  border-top: 1px solid var(--border);
}
.comparison p { margin: 0; overflow-wrap: anywhere }
.comparison p small { display: block; color: var(--muted-foreground) }

.difference {
  display: grid;
  grid-template-columns: 1fr 9rem auto 9rem auto;
  gap: .5rem;
  align-items: baseline;
}
.difference > button { align-self: start }

.weight-range {
  display: grid;
  grid-template-columns: minmax(0, 9rem) auto minmax(0, 9rem);
  justify-content: start;
  gap: .5rem;
  align-items: baseline;
}

@media (max-width: 50rem) {
  .comparison { grid-template-columns: 1fr }
  .difference { grid-template-columns: 1fr auto 1fr auto }
  .difference > :first-child { grid-column: 1 / -1 }
}
