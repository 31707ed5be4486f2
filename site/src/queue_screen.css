.request { display: flex; align-items: center; gap: 0.75rem; padding-block: 0.3rem; --tank-width: 1.9rem }
.request a { font-weight: 600 }
.place { min-width: 1.4rem; color: var(--muted-foreground); font-size: 1.1rem; text-align: center }

.deadline, .next-water { white-space: nowrap }
.deadline.badge { font-size: 0.85rem; font-weight: 600 }
.lines .late { color: var(--destructive) }

.strip { display: flex; flex-wrap: wrap; gap: 2px; max-width: 10.5rem; margin-top: 0.2rem }
.strip i { width: 0.6rem; height: 0.4rem; border-radius: 2px; background: var(--water) }
.strip .dry { background: var(--destructive) }

.stats {
  display: grid;
  grid-template-columns: repeat(4, minmax(0, 1fr));
  gap: 0 3%;
  margin-bottom: 1.5rem;
}

.stats > div { display: grid; align-content: space-between }

@media (width < 40rem) {
  .stats dt { font-size: 0.72rem; line-height: 1.25 }
  .stats dd { font-size: 1.3rem }
}

.area { display: none }

/* Where the table's rows become cards, each has two tiers: the home and its dry days, and then the rest. */
@media (width <= 48rem) {
  .queue :global(tr:has(.request)) {
    display: grid;
    grid-template-columns: minmax(0, 8fr) minmax(0, 6fr) minmax(0, 7fr);
    align-items: start;
    gap: 0.25rem 0.4rem;
    padding-block: 0.5rem;
  }

  .queue :global(tr:has(.request) > *) {
    display: block;
    grid-area: auto;
    min-height: 0;
    margin: 0;
    padding: 0;
    line-height: 1.25;
  }

  .queue :global(tr:has(.request) > :first-child) { grid-column: span 2 }
  .queue :global(tr:has(.request) > .facing-cell) { grid-area: 1 / 3 }
  .queue :global(tr:has(.request) > .area-cell),
  .queue :global(tr:has(.request)::before),
  .queue :global(tr:has(.request)::after) { display: none }

  /* A cell's label goes above it, and the badge for dry days needs none. */
  .queue :global(tr:has(.request) > td::before) {
    display: block;
    position: static;
    float: none;
    width: auto;
    margin: 0;
    font-size: 0.72rem;
    line-height: inherit;
  }

  .queue :global(tr:has(.request) > td.facing-cell::before) { display: none }

  .area { display: inline }
  .request { gap: 0.5rem; padding-block: 0; --tank-width: 1.6rem }
  .lines { display: grid; grid-template-columns: minmax(0, 1fr); gap: 0; overflow-wrap: anywhere }
  .lines small { font-size: 0.75rem; line-height: inherit }
  .lines :global(.badge) { padding-block: 0.05rem; line-height: inherit }
  .deadline, .next-water { white-space: normal }
  .strip { flex-wrap: nowrap; gap: 1px; max-width: 100% }
}
