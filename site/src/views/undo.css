/* It keeps one size whatever it says, so that it stays under a finger that's pressing it again.
   style.css has the sizes, since it places the notices by them. */
.undo {
  position: absolute;
  inset: auto 0.3rem var(--undo-bottom) auto;
  flex-wrap: wrap;
  align-content: center;
  gap: 0 0.25rem;
  width: var(--undo-width);
  height: var(--undo-height);
  padding: 0 0.2rem;
  background: var(--paper);
  box-shadow: 0 1px 6px rgb(0 0 0 / 0.3);
  line-height: 1.1;
  white-space: normal;
  touch-action: manipulation;
}

.undo:disabled { color: var(--muted-foreground); box-shadow: none; opacity: 0.8 }

small { width: 100%; font-size: 0.75rem; font-weight: 400 }
