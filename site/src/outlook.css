.verdict { display: flex; align-items: center; gap: 1.25rem }
.verdict h2 { font-size: 1.9rem; line-height: 1.2 }

.milestones { padding-block: 0.9rem; border-block: 1px solid var(--border) }

select { width: auto }

.chart {
  display: grid;
  grid-template-columns: repeat(auto-fit, minmax(2.1rem, 1fr));
  gap: 1rem 0.3rem;
  margin: 0;
  padding: 0;
  list-style: none;
  font-size: 0.8rem;
  text-align: center;
}

.chart li { display: grid; grid-template-columns: minmax(0, 1fr); gap: 0.3rem }
.chart small { color: var(--muted-foreground); font-size: 0.72rem; line-height: 1.3 }
.chart b { font-weight: 600; white-space: nowrap }

.bar {
  position: relative;
  display: grid;
  justify-content: center;
  height: 7.5rem;
  padding-top: 0.6rem;
  overflow: hidden;
  border-radius: var(--radius);
  background: var(--secondary);
}

.bar :global(svg) { position: relative }
.level { position: absolute; inset: auto 0 0; background: var(--water); transition: height 0.25s }

.dry { color: var(--destructive) }
.dry .bar { background: var(--destructive-soft) }
.piped { color: var(--primary-text) }
.piped .bar { background: var(--primary); color: var(--primary-foreground) }

@media (width < 40rem) {
  .bar { height: 5rem }
  select { width: 100% }
}
