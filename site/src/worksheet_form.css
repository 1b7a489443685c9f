.weight :global(.input) { max-width: 6.25rem; margin-inline-start: auto }
