.results { display: grid; grid-template-columns: minmax(0, 1fr); gap: 1.75rem }
.results > .row > .comment { flex: 1 1 20rem }
.comment { display: grid; gap: 0.3rem }
.comment > p { margin: 0 }
.details { display: grid; grid-template-columns: repeat(auto-fit, minmax(min(28rem, 100%), 1fr)); gap: 2rem 3rem; align-items: start }

.obstacle ul { margin: 0.4rem 0 0; padding-inline-start: 1.2rem; color: var(--muted-foreground) }

.schedule { display: grid; gap: 0.4rem }
.window { height: 1.5rem; margin-top: 0.4rem; border-radius: 4px; background: var(--muted); overflow: hidden }
.render { display: flex; height: 100%; min-width: 2px }
.render > span { background: var(--layer, var(--input)) }
.ends { display: flex; gap: 2rem; justify-content: space-between; color: var(--muted-foreground); font-size: 0.85rem }
.ends > :last-child { text-align: end }
