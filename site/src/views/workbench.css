section { display: grid; gap: 0.35rem }

ul { margin: 0; padding: 0; list-style: none }

li {
  display: flex;
  align-items: center;
  gap: 0.25rem;
  padding-block: 0.2rem;
}

.swatch { width: 1.5rem; height: 1.5rem; margin-inline-end: 0.4rem }

.about { display: grid; flex: 1; line-height: 1.25 }

output {
  min-width: 2.5rem;
  text-align: center;
  font-weight: 600;
  font-variant-numeric: tabular-nums;
}
