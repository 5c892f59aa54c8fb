/* A tile is twice the size of its patch wherever there's room. */
.ring { display: grid; grid-template-columns: repeat(3, minmax(0, 128px)); gap: 6px }

.tile { position: relative; display: block; aspect-ratio: 1; padding: 0; border-radius: 6px; overflow: hidden; background: #000 }
.tile :global(canvas) { display: block; width: 100%; image-rendering: pixelated }
.tile > span {
  position: absolute;
  inset: auto auto 0 0;
  padding: 0.1rem 0.5rem;
  border-top-right-radius: 6px;
  background: #000b;
  color: #fff;
  font-size: 0.8rem;
}

button.tile:hover { box-shadow: 0 0 0 2px var(--input) }
button.tile[aria-pressed="true"] { box-shadow: 0 0 0 3px var(--primary) }
button.tile[aria-pressed="true"] > span { background: var(--primary); color: var(--primary-foreground); font-weight: 600 }

.middle { grid-area: 2 / 2; box-shadow: 0 0 0 2px #fff }
.middle > span { background: #fff; color: #000; font-weight: 600 }
