.trial { display: grid; gap: 0.5rem; margin-block: 0.3rem; padding-inline-start: 0.75rem; border-inline-start: 3px solid var(--primary-text) }
.trial p { margin: 0; font-size: 0.85rem }
