.notice {
  display: flex;
  align-items: center;
  justify-content: space-between;
  gap: 1rem;
  margin-bottom: 0.625rem;
  padding: 0.5rem 0.875rem;
  border: 2px solid var(--foreground);
  border-radius: var(--radius);
  background: var(--card);
}

p { margin: 0; font-size: 1.125rem; font-weight: 700; line-height: 1.25 }
button { flex: none }
