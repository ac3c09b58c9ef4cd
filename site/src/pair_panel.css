.panel {
  --surface: var(--card);
  display: grid;
  grid-template-columns: minmax(0, 1fr);
  gap: 0.75rem;
  padding: 0.75rem 1.25rem 1rem;
  border: 1px solid var(--rule);
  border-top: 3px solid var(--foreground);
  background: var(--card);
  outline: none;
}

header { display: flex; flex-wrap: wrap; align-items: center; gap: 0.5rem }
h2 { margin: 0 auto 0 0; font-size: 1.625rem; font-weight: 700 }

@media (width < 40rem) {
  .panel { padding-inline: 0.75rem }
}
