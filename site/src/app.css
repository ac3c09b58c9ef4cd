.page { max-width: 96rem; margin-inline: auto; padding: 0 clamp(0.75rem, 2.5vw, 2.5rem) 1rem }

main { display: grid; grid-template-columns: minmax(0, 1fr); align-items: start; gap: 1.25rem }

/* The clocks stay in sight while a panel is scrolled. */
.has-panel .house { position: sticky; z-index: 1; top: 0 }

@media (width >= 62rem) {
  .has-panel { grid-template-columns: minmax(0, 2fr) minmax(0, 3fr) }
}
