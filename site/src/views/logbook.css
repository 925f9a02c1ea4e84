.heading { display: flex; align-items: center; gap: 0.6rem }

.top {
  position: sticky;
  top: 0;
  justify-content: space-between;
  padding-block: 0.5rem;
  background: var(--paper);
}

article {
  display: grid;
  gap: 0.45rem;
  padding-top: 0.9rem;
  border-top: 1px solid var(--border);
}

h2, h3, p { margin: 0 }
h3 { font: 700 1.05rem / 1.3 var(--font-heading) }

ul, ol { margin: 0; padding: 0; list-style: none }
ul { display: flex; flex-wrap: wrap; gap: 0.15rem 0.8rem; font-size: 0.8rem }
ul li { display: flex; align-items: center; gap: 0.3rem }

ol { display: grid; gap: 0.35rem }
ol li { display: flex; align-items: baseline }
.day { flex: none; width: 4rem }
.loss { color: light-dark(#a5401c, #f0a07c); font-weight: 600 }

.tally { font-size: 0.85rem }
