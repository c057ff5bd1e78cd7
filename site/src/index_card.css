.index-card {
  display: flex;
  flex-direction: column;
  gap: 0.75rem;
  min-width: 0;
  padding: 1rem 1.25rem 1.25rem;
  border: 1px solid var(--border);
  border-radius: 6px;
  background: var(--paper);
  box-shadow: 0 1px 2px rgb(0 0 0 / 6%), 0 6px 16px -10px rgb(0 0 0 / 25%);
  overflow-wrap: anywhere;
  break-inside: avoid;
}

.index-card > :global(*) { max-width: none; margin-block: 0 }

/* The red rule along the top of a catalog card. */
.topic {
  display: flex;
  align-items: center;
  gap: 0.5rem;
  min-height: calc(1lh + 0.6rem + 2px);  /* so that the rule lines up on a card with no heading */
  margin-inline: -1.25rem;
  padding: 0 1.25rem 0.6rem;
  border-bottom: 2px solid var(--card-rule);
  color: var(--muted-foreground);
  font-size: 0.75rem;
  font-weight: 600;
  letter-spacing: 0.06em;
  text-transform: uppercase;
}

h3 { font: 700 1.3rem / 1.25 var(--font-heading) }
.details { flex-grow: 1; white-space: pre-line }
.details:empty { margin-top: -0.75rem }
