.request { display: flex; align-items: center; gap: 0.75rem; padding-block: 0.3rem; --tank-width: 1.9rem }
.request a { font-weight: 600 }
.place { min-width: 1.4rem; color: var(--muted-foreground); font-size: 1.1rem; text-align: center }

.deadline, .next-water { white-space: nowrap }
.deadline.badge { font-size: 0.85rem; font-weight: 600 }
.lines .late { color: var(--destructive) }

.strip { display: flex; flex-wrap: wrap; gap: 2px; max-width: 10.5rem; margin-top: 0.2rem }
.strip i { width: 0.6rem; height: 0.4rem; border-radius: 2px; background: var(--water) }
.strip .dry { background: var(--destructive) }

.stats {
  display: grid;
  grid-template-columns: repeat(4, minmax(0, 1fr));
  gap: 0 3%;
  margin-bottom: 1.5rem;
}

.stats > div { display: grid; align-content: space-between }

@media (width < 40rem) {
  .stats dt { font-size: 0.72rem; line-height: 1.25 }
  .stats dd { font-size: 1.3rem }
}
