figure { display: grid; gap: 0.6rem; margin: 0 }
figcaption { display: flex; flex-wrap: wrap; gap: 0.5rem; align-items: center; color: var(--muted-foreground); font-size: 0.85rem }
figcaption > span { flex: 1 1 16rem }

.backdrop {
  display: grid;
  place-items: center;
  aspect-ratio: 16 / 9;
  container-type: size;
  border: 1px solid var(--border);
  border-radius: var(--radius);
  background: #000;
  overflow: hidden;
}

.inspected { position: relative; cursor: crosshair; touch-action: pan-y; user-select: none; outline-offset: -2px }
.inspected :global(canvas) { display: block; max-width: 100cqw; max-height: 100cqh }

.loupe { position: absolute; border: 2px solid #fff; border-radius: 4px; box-shadow: 0 0 0 1px #000; pointer-events: none }
.reading b { color: var(--foreground) }
