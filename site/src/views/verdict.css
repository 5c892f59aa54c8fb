.verdict { display: grid; gap: 1.1rem; align-content: start }

h2 { margin: 0; font-size: 1.7rem; line-height: 1.15 }

.shares { display: grid; gap: 0.4rem; margin: 0; padding: 0; list-style: none }
.shares li { display: grid; grid-template-columns: 6.5rem 1fr 2.8rem; gap: 0.6rem; align-items: center; margin: 0 }
.track { height: 0.6rem; border-radius: 0.3rem; background: var(--muted); overflow: hidden }
.bar { display: block; height: 100%; border-radius: inherit; background: var(--layer); transition: width 0.3s }
.amount { text-align: end; font-variant-numeric: tabular-nums }

.figures {
  display: flex;
  flex-wrap: wrap;
  gap: 0.75rem 1rem;
  justify-content: space-between;
  margin: 0;
  padding-top: 1rem;
  border-top: 1px solid var(--border);
}
.figures dt, .figures dd { margin: 0; color: var(--muted-foreground); font-size: 0.85rem; font-weight: 400 }
.figures dt + dd { color: var(--foreground); font-size: 1.6rem; font-weight: 600; line-height: 1.3 }

.figures.tried dt + dd { color: var(--primary-text) }

.budget { display: grid; gap: 0.2rem }
.budget :global(.comment) { font-size: 0.85rem }
