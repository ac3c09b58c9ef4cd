.prompter {
  display: flex;
  flex-wrap: wrap;
  align-items: center;
  gap: 0.25rem 1rem;
  margin-bottom: 0.625rem;
}

.prompt {
  display: flex;
  flex: 1 1 26rem;
  align-items: center;
  gap: 0.75rem;
  min-height: 2.75rem;
  margin: 0;
  font-size: 1.1875rem;
  line-height: 1.15;
}

.cue {
  padding-inline: 0.875rem;
  border-radius: var(--radius);
  background: var(--foreground);
  color: var(--background);
}

.cue .eyebrow { color: inherit }

.buttons { display: flex; flex-wrap: wrap; gap: 0.375rem }

.waiting { margin: 0 0 0.625rem; font-weight: 700 }

@media (width < 40rem) {
  .prompt { min-height: 3.75rem; font-size: 1rem }
  .buttons { width: 100% }
  .buttons button { flex: 1 1 40% }
  .buttons .ghost { flex-basis: auto; padding-inline: 0.25rem }
}
