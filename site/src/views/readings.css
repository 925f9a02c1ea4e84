.reading { display: grid; gap: 0.6rem; padding-top: 0.9rem }

ul { margin: 0; padding: 0; list-style: none }
li { display: flex; align-items: center; gap: 0.5rem }
b { font-variant-numeric: tabular-nums }
.name { flex: 1 }

.bar {
  display: flex;
  height: 0.7rem;
  overflow: hidden;
  border-radius: 1rem;
  background: var(--border);
}

.bar span { background: var(--swatch) }

.census li { height: 2.9rem }
.census :is(svg, .bar) { width: 48%; margin-inline-start: 0.4rem }

svg { height: 2rem; overflow: visible }
polygon { fill: var(--swatch); opacity: 0.2 }
polyline { fill: none; stroke: var(--swatch); stroke-width: 2; stroke-linejoin: round }

.ledger {
  display: grid;
  grid-template-columns: 1fr 1fr;
  gap: 0.2rem 1.25rem;
  font-size: 0.85rem;
}

.diary li { align-items: baseline; padding-block: 0.15rem }
.diary .hint { flex: none; width: 4rem }
.loss { color: light-dark(#a5401c, #f0a07c); font-weight: 600 }
.milestone { color: var(--primary-text); font-weight: 600 }
