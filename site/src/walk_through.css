.checklist {
  display: grid;
  grid-template-columns: repeat(5, 1fr);
  gap: 0.25rem;
  margin: 0;
  padding: 0;
  list-style: none;
}

.checklist li {
  margin: 0;
  padding-top: 0.25rem;
  border-top: 5px solid var(--shade);
  color: var(--muted-foreground);
  font-size: 0.8125rem;
  line-height: 1.15;
}

.checklist .done { border-color: var(--muted-foreground) }

.checklist [aria-current] {
  border-color: var(--foreground);
  color: var(--foreground);
  font-weight: 700;
}

.instruction { min-height: 2lh; margin: 0; font-size: 1.125rem; line-height: 1.3 }

.moves { display: grid; grid-template-columns: 1fr 1fr; gap: 1.25rem }
.moves > :global(button) { min-height: 3rem; font-size: 1.125rem; font-weight: 700 }
.first-ball { grid-column: 2 }

@media (width < 40rem) {
  .moves { gap: 0.5rem }
  .moves > :global(button) { padding-inline: 0.25rem; font-size: 0.9375rem }
}
