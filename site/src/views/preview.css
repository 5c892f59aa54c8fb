.preview { margin: 0; display: grid; gap: 0.6rem; align-content: start }

.screen {
  position: relative;
  overflow: hidden;
  border-radius: var(--radius);
  background: #000;
  container-type: inline-size;
}

.sides { position: relative; width: 100cqw; aspect-ratio: 16 / 9 }
.sides :global(canvas) { display: block; width: 100%; max-width: none }

.planned { position: absolute; inset: 0 0 0 auto; overflow: hidden }
.planned :global(canvas) { position: absolute; right: 0; width: auto; height: 100% }

.waiting { position: absolute; inset: 0; display: grid; place-items: center; margin: 0; color: #bbb }

.tag {
  position: absolute;
  top: 0.75rem;
  padding: 0.15rem 0.6rem;
  border-radius: 1rem;
  background: #000a;
  color: #fff;
  font-size: 0.8rem;
  pointer-events: none;
}
.tag.before { left: 0.75rem }
.tag.after { right: 0.75rem; max-width: calc(100% - 8rem) }

.divider { position: absolute; inset-block: 0; width: 2px; margin-left: -1px; background: #fffc; pointer-events: none }

/* Only the slider's thumb shows or takes the pointer, so the picture can still be dragged. */
input[type="range"] {
  position: absolute;
  top: calc(50% - 1.25rem);
  left: -1.25rem;
  width: calc(100% + 2.5rem);
  max-width: none;
  height: 2.5rem;
  margin: 0;
  appearance: none;
  background: none;
  outline: none;
  pointer-events: none;
  --thumb: #fff url("/divider.svg") center / 1.4rem no-repeat;
}
input[type="range"]:focus-visible { filter: drop-shadow(0 0 2px var(--ring)) drop-shadow(0 0 3px var(--ring)) }
input[type="range"]::-webkit-slider-runnable-track { height: 2.5rem; background: none; box-shadow: none }
input[type="range"]::-moz-range-track, input[type="range"]::-moz-range-progress { background: none }
input[type="range"]::-webkit-slider-thumb {
  appearance: none;
  margin: 0;
  border: 0;
  width: 2.5rem;
  height: 2.5rem;
  border-radius: 50%;
  background: var(--thumb);
  box-shadow: 0 2px 8px #0008;
  cursor: ew-resize;
  pointer-events: auto;
}
input[type="range"]::-moz-range-thumb {
  width: 2.5rem;
  height: 2.5rem;
  border: 0;
  border-radius: 50%;
  background: var(--thumb);
  box-shadow: 0 2px 8px #0008;
  cursor: ew-resize;
  pointer-events: auto;
}

figcaption {
  display: flex;
  flex-wrap: wrap;
  gap: 0.5rem 1rem;
  align-items: center;
  justify-content: space-between;
  color: var(--muted-foreground);
  font-size: 0.85rem;
}
