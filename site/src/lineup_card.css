header, footer, li, .who { display: flex; align-items: center; gap: 0.5rem }

header { justify-content: space-between; padding-bottom: 0.25rem; border-bottom: 2px solid }
h3 { margin: 0; font-size: 1.125rem; font-weight: 700 }

.standing {
  color: var(--muted-foreground);
  font-size: 0.8125rem;
  font-weight: 700;
  white-space: nowrap;
}

.amiss {
  padding-inline: 0.4rem;
  border-radius: 3px;
  background: var(--foreground);
  color: var(--card);
}

ol { margin: 0; padding: 0; list-style: none }
li { margin: 0; border-bottom: 1px solid var(--shade) }

/* The font size here is the pin's height. */
.who {
  flex: 1;
  justify-content: start;
  min-height: 2.75rem;
  padding-inline: 0.25rem;
  font-size: 1.875rem;
  text-align: start;
}

button.who:hover { background: var(--background) }

.holder { display: grid; font-size: 1.0625rem; line-height: 1.15; overflow-wrap: anywhere }
.holder small { color: var(--muted-foreground); font-size: 0.8125rem }

.counts-for, .total b { color: var(--foreground); font-size: 1.0625rem }

footer { min-height: 2.5rem }
.total { margin-inline-start: auto; color: var(--muted-foreground) }
