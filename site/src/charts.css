.sides { display: grid; grid-template-columns: 50% 50%; align-self: stretch; min-height: 2rem }

/* Each side's padding leaves room for the words at the end of its longest bar. */
.sides > span { display: flex; align-items: center; gap: .4rem; white-space: nowrap }
.sides > :first-child { justify-content: flex-end; padding-left: 5.75rem }
.sides > :last-child { padding-right: 5.75rem; border-left: 2px solid var(--inside) }
.sides i { flex: none; min-width: 2px; height: var(--bar-height, 1.25rem) }
.sides b { font-size: .8rem; font-weight: 600; font-variant-numeric: tabular-nums }
.low i { border-radius: 3px 0 0 3px; background: var(--low) }
.high i { border-radius: 0 3px 3px 0; background: var(--high) }
.inside { margin-left: .5rem; color: var(--inside) }

.sides.labels { min-height: 0; color: var(--muted-foreground); font-size: .8rem }
.sides.labels > span { padding: 0 .6rem; border: 0 }

.gauge { position: relative; height: 1.5rem; margin: 2rem 1rem 2.75rem; background: var(--muted) }
.band, .needle { position: absolute; inset-block: 0 }
.band { border-inline: 2px solid var(--inside); background: var(--inside-wash) }
.needle { inset-block: -.4rem; width: 3px; translate: -50%; background: var(--foreground) }
.band small, .needle b { position: absolute; left: 50%; translate: -50%; white-space: nowrap }
.band small { top: calc(100% + .5rem); color: var(--inside); text-align: center }
.needle b { bottom: 100%; font-size: 1.05rem }
