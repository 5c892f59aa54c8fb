figure { display: grid; gap: 0.4rem; margin: 0 }
figcaption { color: var(--muted-foreground); font-size: inherit }

svg { width: 100%; max-width: 38rem; margin-top: 0.5rem }
text { fill: var(--muted-foreground); font-size: 12px }
.rule { stroke: var(--border) }
.saving { stroke: var(--foreground); stroke-dasharray: 3 4 }
polyline { fill: none; stroke: var(--series); stroke-width: 2.5; stroke-linecap: round; stroke-linejoin: round }
circle { fill: var(--series) }

.targeted { --series: var(--primary) }
.even { --series: var(--muted-foreground) }

.legend { display: flex; flex-wrap: wrap; gap: 0 1.5rem; margin: 0; padding: 0; list-style: none; font-size: 0.85rem }
.legend li { margin: 0 }
.legend li::before { content: ""; display: inline-block; width: 1.2rem; margin-right: 0.5rem; border-top: 3px solid var(--series); vertical-align: middle }
