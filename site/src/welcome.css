main.halves {
  align-content: center;
  align-items: center;
  gap: 2rem 4rem;
  max-width: 62rem;
  min-height: 100dvh;
  margin-inline: auto;
  padding: 1.5rem;
}
h1 { font-size: clamp(2rem, 6vw, 3.25rem); line-height: 1.05 }
.lead { color: var(--muted-foreground); font-size: 1.1rem }
figure { margin: 0 }
figcaption { text-align: center }
