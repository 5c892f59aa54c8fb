.square-roots { --gap: 0.6rem; padding: 1rem 1.25rem 1.25rem; border-radius: var(--radius); background: var(--card); box-shadow: 0 0 0 1px var(--border) }

ul { display: grid; grid-template-columns: repeat(auto-fill, minmax(min(19rem, 100%), 1fr)); gap: 0.4rem 2rem; margin: 0; padding: 0; list-style: none }
dl { display: flex; flex-wrap: wrap; gap: 0.4rem 2rem; margin: 0 }
li, dt, dd { margin: 0 }
dt { color: var(--muted-foreground); font-size: 0.85rem; font-weight: 400 }
dd { color: var(--foreground); font-weight: 600 }
