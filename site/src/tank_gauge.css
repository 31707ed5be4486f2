.tank { flex: none; width: var(--tank-width, 4.5rem); height: auto }
.inside, path { stroke: var(--muted-foreground); stroke-width: 2; stroke-linejoin: round; fill: none }
.inside { fill: var(--card) }
.dry .inside { fill: var(--destructive-soft); stroke: var(--destructive) }
.water { fill: var(--water) }
.ribs { stroke-width: 1; opacity: 0.35 }
