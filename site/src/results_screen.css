.ranking { margin: 0; padding: 0; border: 1px solid var(--border); border-radius: var(--radius); background: var(--paper); list-style: none }
.rounds a[aria-current] { background: var(--primary); color: var(--primary-foreground) }
.message { max-width: none; font-size: 1.05rem }
.unranked { overflow-wrap: anywhere }
.method { font-size: 0.875rem }
