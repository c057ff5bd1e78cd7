.quoting { display: grid; gap: 0.5rem }
.floating { position: fixed; z-index: 20; inset: auto 1rem 1rem; max-width: 40rem; margin-inline: auto }
.alert { margin: 0; white-space: pre-line; overflow-wrap: anywhere }

/* On a phone the navigation is at the foot. */
@media (max-width: 52rem) {
  .floating { bottom: 5rem }
}
