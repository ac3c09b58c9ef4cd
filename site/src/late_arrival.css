.still-to-come { margin-top: 1.25rem }
.still-to-come p { margin: 0.5rem 0 0; font-size: 1.25rem }

ul {
  display: grid;
  grid-template-columns: repeat(auto-fill, minmax(min(15rem, 45%), 1fr));
  gap: 0.5rem;
  margin: 0.5rem 0 0;
  padding: 0;
  list-style: none;
}

li { margin: 0 }

.latecomer {
  display: flex;
  align-items: center;
  justify-content: start;
  gap: 0.3em;
  width: 100%;
  height: 100%;
  padding: 0.28em 0.36em;
  border: 1px solid var(--rule);
  border-radius: var(--radius);
  background: var(--card);
  font-size: 2.625rem;
  text-align: start;
}

.latecomer:hover { border-color: var(--foreground) }
.latecomer span { display: grid; font-size: 0.56em; line-height: 1.2; overflow-wrap: anywhere }
.latecomer small { color: var(--muted-foreground); font-size: max(0.75rem, 0.62em) }
.compact .latecomer { font-size: 2rem }

/* It hangs from the top, so that the frames stay under her finger when the sentence appears. */
.arrival {
  --sentence-size: clamp(1.25rem, 3.5vw, 1.875rem);
  display: grid;
  gap: 0.75rem;
  width: min(48rem, 100% - 1rem);
  max-width: none;
  max-height: 90dvh;
  margin-top: 7dvh;
}

.arrival > * { margin: 0 }
.arrival h2 { font-size: clamp(1.75rem, 5vw, 2.5rem); font-weight: 700 }
.arrival hgroup p { font-size: 1.125rem }
.hint { color: var(--muted-foreground); font-size: 0.875rem }

/* The frames are ruled like a score sheet. */
.frames {
  display: grid;
  grid-template-columns: repeat(10, minmax(0, 1fr));
  gap: 2px;
  padding: 2px;
  background: var(--foreground);
}

.frames button {
  position: relative;
  border: 0;
  border-radius: 0;
  background: var(--card);
  font-weight: 700;
  outline-offset: -5px;
}

.frames button:hover { background: var(--shade) }
.frames button:disabled { background: var(--shade); color: var(--rule); opacity: 1 }

.frames button[aria-pressed="true"] {
  background: var(--foreground);
  color: var(--card);
  outline-color: var(--card);
}

.early { grid-column: 1 / -1; min-height: 3.25rem; font-size: 1.25rem }
.frame { align-items: end; height: 4.25rem; padding: 0 0 0.25rem; font-size: 1.75rem }

.frame::after {
  content: "";
  position: absolute;
  inset: 0 0 66% 64%;
  border: solid;
  border-width: 0 0 1px 1px;
}

@media (width < 62rem) {
  .still-to-come.compact { display: none }
}

@media (width < 40rem) {
  .still-to-come .latecomer { font-size: 1.875rem }
  .frames { grid-template-columns: repeat(5, minmax(0, 1fr)) }
}
