dl {
  display: grid;
  grid-template-columns: repeat(auto-fill, minmax(min(17rem, 100%), 1fr));
  gap: 1.25rem 2rem;
}

dl > div { display: block; padding-top: 0.5rem; border-top: 2px solid }
dt { color: var(--foreground); font-size: 1.125rem; font-weight: 700 }
dd { margin: 0.25rem 0 0 }

.key { display: flex; flex-wrap: wrap; gap: 0.5rem 2rem; margin-top: 1.5rem }
.key span { display: flex; align-items: center; gap: 0.5rem }
.key :global(svg) { font-size: 2.25rem }
