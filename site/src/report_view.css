.verdict {
  display: flex;
  flex-wrap: wrap;
  align-items: center;
  gap: 1rem 1.25rem;
  padding: 1.25rem 1.5rem;
  border: 1px solid color-mix(in srgb, var(--verdict) 35%, transparent);
  border-radius: var(--radius);
  background: color-mix(in srgb, var(--verdict) 8%, var(--card));
}

.verdict > :global(svg) { width: 2.5rem; height: 2.5rem; color: var(--verdict) }
.verdict > div { flex: 1 1 18rem }
.verdict h2 { color: var(--verdict); font: 700 1.5rem var(--font-heading) }
.verdict p { max-width: 46rem; margin: .25rem 0 0 }
.score { display: grid }
.score strong { font: 700 2rem var(--font-heading) }

.balance { --bar-height: 2.25rem }
#report { scroll-margin-top: 10rem }
