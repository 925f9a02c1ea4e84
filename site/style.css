@import "stet/look";

@palette { color: #3f7a45; gray: warm }

:root {
  --font-heading: "Iowan Old Style", "Palatino Linotype", Palatino, Georgia, "Liberation Serif", serif;
  --paper: light-dark(#faf6ec, #1c1f1b);

  /* The notices and the help are placed by these sizes, so that they stay clear of Undo and of the
     notebook. `--undo-bottom` is how far Undo stands above the picture's lower edge. */
  --notebook-width: 26rem;
  --undo-width: 5rem;
  --undo-height: 3.5rem;
  --undo-bottom: 2rem;
  --above-undo: calc(var(--undo-bottom) + var(--undo-height) + 0.25rem);

  /* On a narrow screen the picture is this tall, and the notebook has the rest. */
  --narrow-stage-height: 46dvh;
  --below-stage: calc(100dvh - var(--narrow-stage-height));
}

/* The jar fills the window, and the notebook scrolls beside it. */
.page {
  display: grid;
  grid-template-columns: minmax(0, 1fr) var(--notebook-width);
  background: var(--paper);
}

.stage {
  position: sticky;
  top: 0;
  z-index: 1;
  height: 100dvh;
}

.stage canvas {
  display: block;
  width: 100%;
  height: 100%;
  outline-offset: -3px;
  cursor: grab;
  touch-action: pan-y pinch-zoom;
}

.stage canvas:active { cursor: grabbing }

#stage-help {
  position: absolute;
  inset: auto 0 0.4rem;
  width: fit-content;
  margin: 0 auto;
  padding: 0.1rem 0.7rem;
  border-radius: 1rem;
  background: rgb(45 30 15 / 0.75);
  color: #fff8ea;
  font-size: 0.75rem;
  pointer-events: none;
}

.notebook {
  display: flex;
  flex-direction: column;
  gap: 1.15rem;
  min-width: 0;
  padding: 1.25rem 1.5rem 0;
}

.notebook > footer {
  position: sticky;
  bottom: 0;
  display: flex;
  align-items: center;
  gap: 0.75rem;
  min-height: 4.9rem;
  margin-top: auto;
  padding-block: 0.4rem;
  border-top: 1px solid var(--border);
  background: var(--paper);
}

/* A control that gets the focus is scrolled clear of the footer, which long advice makes taller. */
.notebook > :not(footer) * { scroll-margin-bottom: 10.5rem }

.controls { display: grid; gap: 0.35rem }

h1 { font-size: 1.9rem }
h1.modest { color: var(--muted-foreground); font-size: 1rem }
h2 { font: 700 1.15rem / 1.3 var(--font-heading) }

.notebook :is(h1, h2, p) { margin: 0 }
.notebook > header { display: grid; gap: 0.4rem }
.title { display: flex; align-items: center; justify-content: space-between; gap: 0.5rem }

.hint { color: var(--muted-foreground); font-size: 0.8rem }

/* A touch screen has larger text, which needs the whole row on a narrow phone. */
.segmented { display: flex; flex-wrap: wrap; width: 100% }
.segmented button { flex: 1; padding-inline: 0.25rem }

dialog.logbook { padding-top: 0; background: var(--paper); scroll-padding-top: 4rem }

/* Notices stay over the picture, clear of Undo and of the notebook's controls. A tall stack would
   spill downward from the height that the widget gives it. */
.toasts {
  --toasts-inset: auto calc(var(--notebook-width) + 1rem) var(--above-undo) auto;
  max-width: calc(100% - var(--notebook-width) - 1.5rem);
  max-height: none !important;
}

/* Each thing in the jar has one color, wherever the notebook mentions it. */
.swatch {
  flex: none;
  width: 0.7rem;
  height: 0.7rem;
  border-radius: 55% 45% 52% 48% / 48% 56% 44% 52%;
  background: var(--swatch);
}

.swatch-gravel { --swatch: #a39d94 }
.swatch-soil { --swatch: #74513a }
.swatch-air { --swatch: #a5d2e0 }
.swatch-litter { --swatch: #d9b23f }
.swatch-mold { --swatch: #9d93ad }
.swatch-water, .swatch-glass { --swatch: #4f9fcb }
.swatch-moss { --swatch: #8dbf45 }
.swatch-fern, .swatch-ferns { --swatch: #2f8a52 }
.swatch-springtails { --swatch: #c9b27c }
.swatch-snail, .swatch-snails, .swatch-animals { --swatch: #dd8545 }

@media (max-width: 52rem) and (orientation: portrait), (max-width: 40rem) {
  html { scroll-padding-top: calc(var(--narrow-stage-height) + 2dvh) }
  .page { display: block; min-height: 100dvh }
  .stage { height: var(--narrow-stage-height) }
  .toasts {
    --toasts-inset: auto 1rem calc(var(--below-stage) + var(--above-undo)) 1rem;
    width: auto;
    max-width: none;
  }
  .notebook { padding-inline: 1rem }
  dialog.logbook { width: 100%; max-width: none; padding-inline: 1rem }
}

/* On a phone that's on its side, the help makes way for Undo, so that the ground stays clear. */
@media (max-width: 58rem) and (orientation: landscape) {
  .stage { --undo-bottom: 0.4rem }
  #stage-help { inset-inline: 0.3rem calc(var(--undo-width) + 0.6rem) }
}

/* A small phone on its side has no room for a notice above Undo, so it goes beside it. */
@media (max-width: 40rem) and (orientation: landscape) {
  .toasts {
    --toasts-inset: auto calc(var(--undo-width) + 0.75rem) calc(var(--below-stage) + 0.25rem) 1rem;
  }
}
