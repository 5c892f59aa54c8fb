.layer-tabs { display: grid; grid-template-columns: repeat(6, minmax(0, 1fr)); gap: 0.6rem; border: 0; box-shadow: none; overflow: visible }
.layer-tabs :global([role="tab"]) {
  display: block;
  height: auto;
  margin: 0;
  padding: 0;
  border: 1px solid var(--border);
  border-radius: var(--radius);
  background: var(--card);
  box-shadow: none;
  overflow: hidden;
  text-align: start;
  white-space: normal;
}
.layer-tabs :global([role="tab"][aria-selected="true"]) { border-color: var(--foreground); background: var(--secondary) }

.layer-tab { display: grid; height: 100%; align-content: start }
.layer-tab > :last-child { display: grid; padding: 0.45rem 0.65rem; border-top: 3px solid var(--layer) }
.layer-tab b { color: var(--foreground); font-weight: 600 }
.layer-tab small { font-weight: 400 }
.thumbnail { aspect-ratio: 16 / 9; background: #000 }
.thumbnail :global(canvas) { display: block; width: 100% }
.left-out { --layer: var(--border) }
.left-out .thumbnail { opacity: 0.25 }

.questions { display: grid; grid-template-columns: minmax(0, 1fr) 396px; gap: 1.1rem 2rem }
.questions > header, .questions > footer, .empty, .across { grid-column: 1 / -1 }
.questions > header { display: flex; flex-wrap: wrap; gap: 0.5rem 2rem; align-items: center; justify-content: space-between }
.questions > footer { display: flex; justify-content: end }
.column { display: grid; grid-template-columns: minmax(0, 1fr); gap: 1.25rem; align-content: start }

@media (width < 60rem) {
  .layer-tabs { grid-template-columns: repeat(3, minmax(0, 1fr)) }
  .questions { grid-template-columns: minmax(0, 1fr) }
}

@media (width < 30rem) {
  .layer-tab > :last-child { padding-inline: 0.45rem; font-size: 0.85rem }
}
