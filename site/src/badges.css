.dry-days { font-size: 0.85rem; font-weight: 600 }
