.card { align-content: start }
.top { display: flex; align-items: center; gap: 1rem; --tank-width: 3.75rem }
.top p { margin-bottom: 0.35rem }
