.panel {
  --surface: var(--card);
  display: grid;
  grid-template-columns: minmax(0, 1fr);
  gap: 0.75rem;
  padding: 0.75rem 1.25rem 1rem;
  border: 1px solid var(--rule);
  border-top: 3px solid var(--foreground);
  background: var(--card);
  outline: none;
}

header { display: flex; flex-wrap: wrap; align-items: center; gap: 0.5rem }

h2 {
  margin: 0 auto 0 0;
  font-size: 1.625rem;
  font-weight: 700;
  outline: none;
  scroll-margin-top: 7rem;
}

.tools { display: flex; gap: 0.5rem }

/* Its label changes at every step, and mustn't push its neighbor about. */
.undo { min-width: 12rem }

.lineups {
  display: grid;
  grid-template-columns: repeat(auto-fit, minmax(15rem, 1fr));
  gap: 0.5rem 1.25rem;
}

.handicap {
  display: flex;
  flex-wrap: wrap;
  align-items: baseline;
  justify-content: space-between;
  column-gap: 1rem;
  margin: -0.625rem 0 0;
  padding-top: 0.375rem;
  border-top: 2px solid;
  font-size: 1.25rem;
}

.handicap small { color: var(--muted-foreground); font-size: 0.875rem }

@media (width < 40rem) {
  .panel { padding-inline: 0.75rem }
  .tools { order: 1; width: 100% }
  .tools button { flex: 1; min-width: 0; padding-inline: 0.25rem; font-size: 0.875rem }
}
