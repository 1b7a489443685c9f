.running-value { display: grid; flex: 1 1 16rem; max-width: none; margin: 0 }
.running-value strong { font: 700 1.3rem var(--font-heading) }
.running-value small { color: var(--muted-foreground) }
