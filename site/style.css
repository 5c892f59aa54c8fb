@import "stet/look";

/* The page is always dark, with neutral grays, since a bright surround hides grain in shadows. */
@palette { color: #f2a93b; gray: neutral }

:root {
  --font-size: 15px;
  --font-heading: "Iowan Old Style", "Palatino Linotype", Palatino, Charter, Georgia, serif;
}

[data-layer="direct"] { --layer: #f3dc7a }
[data-layer="bounce"] { --layer: #8fa6f5 }
[data-layer="reflections"] { --layer: #c79bee }
[data-layer="glass"] { --layer: #6fd3c8 }
[data-layer="skin"] { --layer: #f4837c }
[data-layer="fog"] { --layer: #f2a93b }

.layer-name { font-weight: 500 }
.layer-name::before { content: ""; display: inline-block; width: 0.6rem; height: 0.6rem; margin-right: 0.55rem; border-radius: 50%; background: var(--layer) }

main { display: grid; grid-template-columns: minmax(0, 1fr); gap: 1.5rem; max-width: 80rem; margin: auto; padding: 1.75rem clamp(1rem, 3vw, 2.5rem) 4rem }

h1, h2 { font-family: var(--font-heading); font-weight: 500; letter-spacing: -0.01em }

.masthead { display: flex; flex-wrap: wrap; gap: 1rem 2rem; align-items: end; justify-content: space-between }
.masthead h1 { font-size: clamp(1.8rem, 4vw, 2.6rem); line-height: 1.15 }

.overview { display: grid; grid-template-columns: minmax(0, 800px) minmax(21rem, 1fr); gap: 2rem }

.step { display: grid; grid-template-columns: minmax(0, 1fr); gap: 1.25rem; margin-top: 1rem; padding-top: 2rem; border-top: 1px solid var(--border) }
.step > hgroup h2 { display: flex; gap: 0.7rem; align-items: baseline; font-size: 1.7rem }
.step-number { color: var(--primary-text) }

@media (width < 60rem) {
  .overview { grid-template-columns: minmax(0, 1fr) }
}
