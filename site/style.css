@import "stet/look";

/* The page is ink on paper. Its one color, --urgent, belongs to the most urgent pair's line. */
@palette { color: #26221c; gray: warm; buttons: ink }

:root {
  --urgent: #c8291b;
  --background: light-dark(#f5f1e8, #171512);
  --card: light-dark(#fffdf8, #221f1b);
  --shade: light-dark(#e6e0d2, #2f2b25);
  --muted: var(--shade);
  --accent: var(--shade);
  --secondary: var(--shade);
  --popover: var(--card);
  --rule: light-dark(#c4bcaa, #4a453c);
  --foreground: light-dark(#1c1915, #f3eee3);
  --muted-foreground: light-dark(#5c564b, #b3ab9b);
  --ring: var(--foreground);
  --font-sans: "Helvetica Neue", Helvetica, Arial, system-ui, sans-serif;
  --font-heading: var(--font-sans);
  --font-size: 1rem;
  --radius: 6px;
  --spacing: 4.5px;
}

body { font-variant-numeric: tabular-nums }
button { touch-action: manipulation }

/* A name may have thirty letters and no space. */
h2, h3, p, dd, blockquote, [role="menuitem"], .toast { overflow-wrap: anywhere }
[role="menuitem"] { white-space: normal }

.eyebrow {
  margin: 0;
  color: var(--muted-foreground);
  font-size: 0.75rem;
  font-weight: 700;
  letter-spacing: 0.08em;
  text-transform: uppercase;
}

/* News above the board, with the button that settles it. */
.notice {
  display: flex;
  align-items: center;
  justify-content: space-between;
  gap: 1rem;
  margin-bottom: 0.625rem;
  padding: 0.5rem 0.875rem;
  border: 2px solid var(--foreground);
  border-radius: var(--radius);
  background: var(--card);
}

.notice p { margin: 0; font-size: 1.125rem; font-weight: 700; line-height: 1.25 }
.notice button { flex: none }

/* What's wrong with something that she typed. */
.problems {
  padding: 0.5rem 0.875rem;
  border: 2px solid;
  border-radius: var(--radius);
  color: var(--foreground);
  font-weight: 700;
}

/* A dialog that's read like a page, and may be printed. */
dialog.paper { width: min(70rem, 100% - 1rem); max-width: none }
dialog.paper > header { display: flex; align-items: center; gap: 0.5rem }
dialog.paper h2 { flex: 1; margin: 0; font-size: clamp(1.125rem, 3vw, 1.625rem); font-weight: 700 }

dialog.paper td.wrap { overflow-wrap: anywhere }

@media print {
  dialog.paper td:not(.wrap) { white-space: nowrap }
  dialog.paper button { display: none }
}
