figure {
  margin: 0;
  padding: 0.625rem 0.875rem;
  border-radius: var(--radius);
  background: var(--background);
}

blockquote {
  margin: 0.125rem 0 0;
  padding: 0;
  border: 0;
  color: var(--foreground);
  font: var(--sentence-size, 1.25rem) / 1.25 Georgia, "Times New Roman", serif;
}

details { margin-top: -0.25rem; padding: 0; border: 0; font-size: 0.875rem }
summary { min-height: 0; padding-block: 0.125rem; color: var(--muted-foreground) }

.earlier { margin: 0; padding: 0; list-style: none; overflow-wrap: anywhere }
.earlier li { display: flex; gap: 0.75rem; margin-top: 0.375rem }
.earlier time { flex: none; font-weight: 700 }
