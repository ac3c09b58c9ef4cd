header {
  display: flex;
  flex-wrap: wrap;
  align-items: center;
  gap: 0.75rem 1.25rem;
  padding-block: 0.875rem;
}

hgroup { margin-inline-end: auto }
h1 { font-size: 1.25rem; font-weight: 700 }
hgroup p, .wall-clock span { margin: 0; color: var(--muted-foreground); font-size: 0.8125rem }

.wall-clock { display: grid; justify-items: end; margin: 0; white-space: nowrap }
.wall-clock strong { font-size: 2rem; font-weight: 700; line-height: 1 }
.wall-clock small { color: var(--muted-foreground); font-size: 0.6em }

.segmented [aria-pressed="true"] { background: var(--foreground); color: var(--background) }

@media (width < 40rem) {
  header { gap: 0.625rem 0.25rem }
  h1 { font-size: 1.125rem }
  .segmented { width: 100% }
  .segmented button { flex: auto }
  hgroup p, .wall-clock span { font-size: 0.75rem }
}
