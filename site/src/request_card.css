.card { align-content: start }
.top { display: flex; align-items: center; gap: 1rem; --tank-width: 3.75rem }
.top p { margin-bottom: 0.35rem }
.dry-days { font-size: 0.85rem; font-weight: 600 }
.progress { gap: 0.5rem }
