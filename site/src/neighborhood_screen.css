.calendar { display: grid; grid-template-columns: repeat(7, minmax(0, 1fr)); gap: 4px; text-align: center }
.calendar > small { color: var(--muted-foreground); font-size: 0.75rem }

.calendar button {
  display: flex;
  flex-direction: column;
  align-items: center;
  justify-content: center;
  min-height: 4rem;
  padding: 0.25rem 0;
  border-radius: var(--radius);
  background: var(--muted);
  font-size: 0.8rem;
  text-align: center;
  opacity: 1;
}

.calendar button:disabled { cursor: default }
.calendar button.past { background: none; color: var(--muted-foreground) }
.calendar button[aria-pressed=true] { background: var(--primary); color: var(--primary-foreground) }

.calendar button.past[aria-pressed=true] {
  background: color-mix(in srgb, var(--primary) 16%, transparent);
  color: var(--primary-text);
}

.calendar button[aria-current] { box-shadow: 0 0 0 2px var(--foreground); font-weight: 700 }
.calendar button small { color: inherit; font-weight: 600 }
.calendar button[aria-pressed=false] small { color: var(--destructive) }

.weekdays { display: grid; grid-template-columns: repeat(auto-fill, minmax(7rem, 1fr)); gap: 0.5rem }
