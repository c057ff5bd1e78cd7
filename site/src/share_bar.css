.share { display: flex; align-items: center; gap: 0.75rem; min-width: 10rem }
.track { flex: 1; height: 0.6rem; border-radius: 1rem; background: var(--border); overflow: hidden }
.fill { display: block; height: 100%; background: var(--primary-text); print-color-adjust: exact }
strong { width: 2.75em; text-align: end }
