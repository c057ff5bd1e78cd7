.own-progress { width: 13rem; gap: 0.35rem }
.own-progress progress { width: 100% }

.what-next {
  display: flex;
  flex-wrap: wrap;
  align-items: center;
  justify-content: space-between;
  gap: 1rem 2rem;
  padding: 1.25rem;
  border-radius: var(--radius);
  background: color-mix(in srgb, var(--primary) 10%, var(--desk));
}

/* A hand of four would otherwise leave one index card on a row by itself. */
@media (min-width: 44rem) {
  .in-pairs { grid-template-columns: 1fr 1fr }
}
