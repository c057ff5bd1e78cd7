.similar {
  display: grid;
  gap: 0.5rem;
  padding: 0.75rem;
  border-radius: var(--radius);
  background: var(--muted);
  overflow-wrap: anywhere;
}

/* It stays in the page for screen readers, and leaves no gap in the form. */
.similar:empty { position: absolute; padding: 0 }

h3 { margin: 0; color: var(--muted-foreground); font: 600 0.875rem var(--font-sans) }
ul { display: grid; gap: 0.6rem; margin: 0; padding: 0; list-style: none }
li, li > :global(p) { margin: 0 }
li > :global(.status) { align-items: baseline; font-size: 0.875rem; white-space: normal }
