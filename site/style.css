@import "stet/look";

@palette { color: #24476b; gray: warm }

:root {
  --font-heading: Charter, "Iowan Old Style", Georgia, "Liberation Serif", serif;
  --paper: light-dark(#faf3df, #2a2619);
}

.short-form { max-width: 28rem }
.full-width { max-width: none }
.prose { white-space: pre-wrap; overflow-wrap: anywhere }
h1 { overflow-wrap: anywhere }
.toasts { --toasts-inset: 4rem 1rem auto auto }

.sign-in { width: 100%; max-width: 24rem; margin-inline: auto }
.signed-out { visibility: hidden }
.sign-in-again { width: 26rem; border: 0; background: none; box-shadow: none }
.sign-in-again[open] { display: grid; gap: 1rem }
.sign-in-again > .row { order: -1 }
.sign-in-again::backdrop { background: var(--background) }
fieldset[name=code] { display: contents }

input.dollars { width: 100%; min-width: 0; text-align: end; font-variant-numeric: tabular-nums }

/* Two cards side by side, or one above the other if there isn't room. */
.halves { display: grid; grid-template-columns: repeat(auto-fit, minmax(min(24rem, 100%), 1fr)); gap: 1rem }
.halves > * { align-content: start }

/* A long form's buttons, which stay in view. */
.action-bar {
  position: sticky;
  bottom: 0;
  z-index: 2;
  padding-block: .75rem;
  border-top: 1px solid var(--border);
  background: var(--background);
}
