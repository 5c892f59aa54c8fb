.date-entry { display: grid; grid-template-columns: minmax(0, 1fr); gap: 0.4rem }
.date-entry > button { justify-self: start }

input { width: 100%; min-width: 0; font-variant-numeric: tabular-nums }
.mistake { color: var(--destructive) }
