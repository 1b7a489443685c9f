.cards {
  display: grid;
  grid-template-columns: repeat(auto-fill, minmax(min(20rem, 100%), 1fr));
  gap: 1rem;
  padding: 0;
  list-style: none;
}
.card { --gap: .5rem; position: relative; margin: 0; overflow-wrap: anywhere }
.card:hover { border-color: var(--primary) }

/* The title's link covers its card. */
.card a { color: inherit; text-decoration: none }
.card a::after { content: ""; position: absolute; inset: 0 }

h3 { font: 700 1.3rem var(--font-heading) }
.next { color: var(--primary-text) }
