.slip { display: grid; gap: 0.25rem; margin: 0; padding: 1rem; border: 1px dashed var(--input); border-radius: var(--radius) }
.slip dt { color: var(--muted-foreground); font-size: 0.875rem }
.slip dd { margin: 0; font: 600 1.25rem ui-monospace, monospace; overflow-wrap: anywhere }
