@import "stet/look";

@palette { color: #3f7a45; gray: warm }

:root {
  --font-heading: "Iowan Old Style", "Palatino Linotype", Palatino, Georgia, "Liberation Serif", serif;
  --paper: light-dark(#faf6ec, #1c1f1b);
}

/* The jar fills the window, and the notebook scrolls beside it. */
.page {
  display: grid;
  grid-template-columns: minmax(0, 1fr) 26rem;
  background: var(--paper);
}

.stage {
  position: sticky;
  top: 0;
  z-index: 1;
  height: 100dvh;
}

.stage canvas {
  display: block;
  width: 100%;
  height: 100%;
}

.notebook {
  display: flex;
  flex-direction: column;
  gap: 1rem;
  min-width: 0;
  padding: 1.25rem 1.5rem 0;
}

h1 { font-size: 1.9rem }
h2 { font-size: 1.1rem }

@media (max-width: 52rem) and (orientation: portrait), (max-width: 40rem) {
  html { scroll-padding-top: 48dvh }
  .page { display: block; min-height: 100dvh }
  .stage { height: 46dvh }
  .notebook { padding-inline: 1rem }
}
