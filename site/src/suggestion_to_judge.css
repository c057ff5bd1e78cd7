.dealt { min-height: 16rem }

.verdict { display: flex; align-items: center; justify-content: center; gap: 0.5rem; min-height: 3rem }
.verdict button { flex: 1; height: 3rem; font-size: 1rem }
.verdict button:not(.ghost) { border: 1.5px solid var(--primary-text); background: none; color: var(--primary-text); font-weight: 600 }
.verdict button:not(.ghost):hover { background: var(--primary); color: var(--primary-foreground) }

.stamp {
  padding: 0.3rem 1rem;
  border: 3px double;
  border-radius: 6px;
  color: var(--muted-foreground);
  font-weight: 700;
  letter-spacing: 0.12em;
  text-transform: uppercase;
  rotate: -3deg;
}

.stamp.yes { color: var(--primary-text) }
.stamp.no { color: var(--red-ink); rotate: 2deg }

@media (prefers-reduced-motion: no-preference) {
  .dealt { animation: deal 300ms ease-out }
  .stamp { animation: stamp 160ms ease-in }
}

@media (max-width: 44rem) {
  .dealt { min-height: 0 }
}

@keyframes deal { from { opacity: 0; translate: 0 1rem } }
@keyframes stamp { from { opacity: 0; scale: 1.6 } }
