.verdict {
  flex: 1;
  padding-inline-start: 0.7rem;
  border-inline-start: 3px solid var(--primary);
  color: var(--muted-foreground);
  font-size: 0.8rem;
  line-height: 1.3;
}

.verdict.troubled { border-color: #d9822b }
.verdict strong { display: block; color: var(--foreground); font-size: 0.875rem }
.lack { display: block; color: light-dark(#a5401c, #f0a07c) }
