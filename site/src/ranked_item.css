.ranked {
  display: grid;
  grid-template-columns: 2.5rem minmax(0, 1fr) 15rem;
  gap: 0.75rem 1.25rem;
  align-items: start;
  margin: 0;
  padding: 1.1rem 1.25rem;
  break-inside: avoid;
}

.ranked:not(:first-child) { border-top: 1px solid var(--border) }

.place {
  display: grid;
  place-items: center;
  height: 2.5rem;
  border: 2px solid var(--border);
  border-radius: 50%;
  font: 700 1.15rem var(--font-heading);
}

.place.first { border-color: var(--primary); background: var(--primary); color: var(--primary-foreground); print-color-adjust: exact }

.words { display: grid; gap: 0.35rem; align-self: center; overflow-wrap: anywhere }
.words > * { margin-block: 0 }
h3 { font: 700 1.2rem / 1.25 var(--font-heading) }
.reply .badge { margin-inline-end: 0.5rem }
.link { font-size: 0.875rem }
.details { white-space: pre-line }
.details:dir(rtl) { max-width: none }  /* so that it starts beneath its title */

@media (max-width: 40rem) {
  .ranked { grid-template-columns: 2.5rem minmax(0, 1fr); column-gap: 0.9rem; padding-inline: 0.9rem }
  .score { grid-column: 2 }
}
