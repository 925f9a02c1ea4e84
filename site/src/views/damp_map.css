figure {
  display: grid;
  grid-template-columns: 9.5rem 1fr;
  align-items: center;
  gap: 1rem;
  margin: 0;
}

text { fill: var(--muted-foreground); font-size: 40px; text-anchor: middle }
.glass { fill: none; stroke: var(--border); stroke-width: 6 }
.beads { fill: #4f9fcb }
