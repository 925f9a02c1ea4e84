aside {
  position: absolute;
  inset: 0.6rem 0.6rem auto;
  max-width: 23rem;
  margin-inline: auto;
  padding: 0.35rem 0.5rem 0.7rem 0.8rem;
  border-radius: 0.75rem;
  background: var(--paper);
  box-shadow: 0 4px 20px rgb(0 0 0 / 0.25);
}

.heading { display: flex; align-items: center; justify-content: space-between }
p { margin: 0 }
.choices { display: flex; flex-wrap: wrap; gap: 0.3rem; margin-top: 0.5rem }

/* A second row of choices would reach down over Undo. */
@media (max-width: 25rem) {
  .choices { gap: 0.2rem }
  .choices button { flex: auto; gap: 0.1rem; padding-inline: 0.2rem }
}
