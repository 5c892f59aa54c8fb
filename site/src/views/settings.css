.settings { display: grid; grid-template-columns: minmax(0, 1fr); gap: 0.6rem }

.samples { font-size: 1.3rem; font-weight: 600 }
.raised { color: var(--primary-text) }
.cut { color: var(--destructive) }

.grain, .patch { display: inline-flex; gap: 0.5rem; align-items: center; vertical-align: middle }
.grain { gap: 0.9rem }
.patch :global(canvas) { width: 80px; border-radius: 4px; image-rendering: pixelated }
.patch > span { min-width: 2.6rem }

@media (width < 60rem) {
  .patch :global(canvas) { display: none }
}
