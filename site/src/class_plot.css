.plot { position: relative; height: 13rem; margin: 1.25rem .5rem 3.5rem 4rem }
.plot > *, .plot small { position: absolute; white-space: nowrap }

.band { inset-block: 0; border-inline: 2px solid var(--inside); background: var(--inside-wash) }
.band small {
  top: 100%;
  left: 50%;
  translate: -50% 1.1rem;
  color: var(--inside);
  text-align: center;
}

.level { inset-inline: 0; border-top: 1px solid var(--border) }
.level small { right: 100%; translate: -.5rem -50%; color: var(--muted-foreground) }

.dot {
  display: grid;
  place-items: center;
  width: 1.9rem;
  height: 1.9rem;
  translate: -50% 50%;
  border: 2px solid var(--card);
  border-radius: 50%;
  background: var(--verdict);
  color: var(--card);
  font-size: .7rem;
  font-weight: 700;
  text-decoration: none;
}
.dot:hover, .dot:focus { z-index: 1 }
