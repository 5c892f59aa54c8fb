.timings { display: grid; grid-template-columns: repeat(auto-fit, minmax(min(28rem, 100%), 1fr)); gap: 2rem 3rem; align-items: start }

.pairs { display: grid; grid-template-columns: repeat(auto-fit, minmax(min(14rem, 100%), 1fr)); gap: 1.4rem 1.25rem; align-items: start }

input { width: 100%; min-width: 0; font-variant-numeric: tabular-nums }
.timings :global(table) { table-layout: fixed; width: 100% }

.mistake { display: block; color: var(--destructive); white-space: normal }
.timings :global(th:first-child) { width: 40% }
