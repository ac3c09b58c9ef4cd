/* It fills the window's height, so that no control moves as rows are added. */
.league { height: 100dvh; padding-top: 0; scroll-padding-top: 5rem }

/* Save stays in reach, however long the league is. */
header { position: sticky; z-index: 1; top: 0; padding-block: 0.875rem; background: inherit }

#league-problems { outline: none }
.problems { max-height: 40dvh; overflow-y: auto }

section { display: grid; grid-template-columns: minmax(0, 1fr); gap: 0.625rem; margin-top: 1.5rem }
h3 { margin: 0; padding-top: 0.5rem; border-top: 2px solid; font-size: 1.125rem; font-weight: 700 }
p, label { margin: 0 }
input, select, textarea { width: 100%; min-width: 0 }
textarea { max-height: 12rem }

.cards {
  display: grid;
  grid-template-columns: repeat(auto-fill, minmax(min(18rem, 100%), 1fr));
  gap: 1rem 2rem;
}

.team { display: grid; grid-template-columns: minmax(0, 1fr); gap: 0.25rem }
.team-name { font-weight: 700 }
.fields { display: flex; align-items: center; gap: 0.25rem }
.average { flex: none; width: 4rem; text-align: end }
.count { flex: none; width: 1.5rem }
.byes { overflow-wrap: anywhere }
.remove { flex: none }

.match {
  display: grid;
  grid-template-columns: 5rem 7rem minmax(0, 1fr) minmax(0, 1fr) auto;
  align-items: center;
  gap: 0.25rem 0.5rem;
}

@media (width < 40rem) {
  .match { grid-template-columns: 5rem minmax(0, 1fr) auto }
  .match .side { order: 1; grid-column: 1 / -1 }
}
