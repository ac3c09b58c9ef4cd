.board {
  container-type: inline-size;
  margin: 0;
  padding: 0;
  border-top: 3px solid var(--foreground);
  list-style: none;
}

li { margin: 0 }

.line {
  --surface: var(--background);
  position: relative;
  display: grid;
  grid-template-columns: 3.1em 7.1em minmax(0, 1fr) auto 4.5em;
  align-items: center;
  gap: 0.3em;
  width: 100%;
  min-height: clamp(4rem, 10vh, 7rem);
  padding: 0 0.35em;
  border-bottom: 1px solid var(--rule);
  border-radius: 0;
  background: var(--surface);
  font-size: clamp(1.125rem, 3.7cqi, 3.25rem);
  font-weight: 700;
  letter-spacing: -0.02em;
  line-height: 1.1;
  text-align: start;
  white-space: nowrap;
  outline-offset: -3px;
}

.line:hover { --surface: var(--card) }
.line.urgent { --surface: var(--urgent); color: #fff }
.line.started { color: var(--muted-foreground); font-weight: 400 }

.line.held {
  background: repeating-linear-gradient(-45deg, var(--surface) 0 10px, var(--shade) 10px 20px);
}

.lanes { font-weight: 400 }
.lanes.three-digits { font-size: 0.85em }

.about { display: grid; gap: 0.2em; font-size: max(0.8125rem, 0.36em); letter-spacing: 0 }
.about > * { overflow: hidden; line-height: 1.2; text-overflow: ellipsis }
.teams { font-weight: 400 }

/* A forfeit or a lineup that isn't legal is always given in full, beneath the check if need be. */
.amiss .note { overflow-wrap: anywhere; white-space: normal }
.line.amiss { align-content: center; row-gap: 0; padding-block: 0.375rem }

.pins { display: flex; gap: 0.05em; font-size: 0.9em }
.pins > :global(:nth-child(4)) { margin-inline-end: 0.3em }

.time { display: flex; align-items: last baseline; justify-content: end; gap: 0.15em }

.time small {
  flex: none;
  width: 2.3em;
  color: inherit;
  font-size: max(0.75rem, 0.38em);
  letter-spacing: 0;
  line-height: 1;
  white-space: normal;
}

.track { position: absolute; z-index: 1; inset: auto 0.5em 0 }

.ball {
  position: absolute;
  width: 13px;
  height: 13px;
  border-radius: 50%;
  background:
    radial-gradient(circle at 42% 30%, var(--background) 1px, transparent 1.4px),
    radial-gradient(circle at 68% 36%, var(--background) 1px, transparent 1.4px),
    radial-gradient(circle at 50% 58%, var(--background) 1px, transparent 1.4px),
    var(--foreground);
  translate: -50% -6px;
}

@media (prefers-reduced-motion: no-preference) {
  .ball { transition: left 200ms linear }
}

/* Beside a panel, the lines keep just their large type, and an arrowhead marks the open one. */
@media (width >= 62rem) {
  .compact .line { grid-template-columns: 3.1em minmax(0, 1fr) auto; font-size: 6.5cqi }
  .compact .about, .compact .teams, .compact .pins { display: none }
  .compact .amiss .about { display: grid; grid-area: 2 / 2 / auto / -1 }

  .line[aria-expanded="true"]::after {
    content: "";
    position: absolute;
    left: calc(100% + 3px);
    border: 14px solid transparent;
    border-left-color: var(--foreground);
    border-right: 0;
  }
}

/* With no room for both, the panel takes the place of the other pairs' lines. */
@media (width < 62rem) {
  .compact .line[aria-expanded="false"] { display: none }
}

@media (width < 58rem) {
  .line { grid-template-columns: 3em minmax(0, 1fr) auto 4.5em; font-size: 5cqi }
  .about, .teams { display: none }
  .amiss .about { display: grid; grid-area: 2 / 2 / auto / -1 }
}

@media (width < 34rem) {
  .line { grid-template-columns: 3em minmax(0, 1fr) auto; min-height: 4rem; font-size: 6.3cqi }
  .pins { display: none }
}
