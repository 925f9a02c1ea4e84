.count { display: flex; align-items: center; gap: 0.8rem }

.count strong {
  color: var(--primary-text);
  font: 700 3.6rem / 1 var(--font-heading);
  font-variant-numeric: lining-nums tabular-nums;
}
