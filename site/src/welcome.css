.welcome {
  display: grid;
  grid-template-columns: minmax(0, 1fr) 24rem;
  gap: 2rem 4rem;
  align-items: center;
  padding-block: clamp(0rem, 8vh, 5rem);
}

h1 { font-size: clamp(1.75rem, 4vw, 2.75rem); line-height: 1.12; text-wrap: balance }

.steps { display: grid; gap: 1.25rem; margin: 1rem 0 0; padding: 0; list-style: none; counter-reset: step }
.steps li { position: relative; padding-inline-start: 3.25rem; color: var(--muted-foreground) }
.steps strong { display: block; color: var(--foreground); font-size: 1.1rem }

.steps li::before {
  counter-increment: step;
  content: counter(step);
  position: absolute;
  inset-inline-start: 0;
  display: grid;
  place-items: center;
  width: 2.25rem;
  height: 2.25rem;
  border: 2px solid var(--primary-text);
  border-radius: 50%;
  color: var(--primary-text);
  font: 700 1.1rem var(--font-heading);
}

@media (max-width: 52rem) {
  .welcome { grid-template-columns: minmax(0, 1fr); padding-block: 0 }
}
