.fortnight { display: grid; grid-template-columns: repeat(14, 1.75rem); gap: 2px }

.fortnight > span {
  border-radius: 0.35rem;
  background: var(--muted);
  color: var(--muted-foreground);
  font-size: 0.75rem;
  line-height: 1.75rem;
  text-align: center;
}

.fortnight > .water { background: var(--primary); color: var(--primary-foreground); font-weight: 600 }

@media (width < 40rem) {
  .fortnight { grid-template-columns: repeat(7, 1.5rem) }
}
