.map { overflow: hidden; border: 1px solid var(--border); border-radius: var(--radius) }
svg { display: block; width: 100%; min-height: 13rem; background: radial-gradient(var(--border) 1px, transparent 1.5px) 0 0 / 18px 18px var(--card) }

.way { fill: none; stroke: var(--input); stroke-width: 2.5; stroke-dasharray: 1 7; stroke-linecap: round }
.way.walked { stroke: var(--success-mark); stroke-dasharray: none }

.stop a { text-anchor: middle; text-decoration: none }
.stop rect { fill: var(--card); stroke: var(--primary); stroke-width: 1.5 }
.stop.solved rect { fill: var(--success-soft); stroke: var(--success-mark) }
.stop:hover rect { stroke-width: 3 }
.stop-title { fill: var(--foreground); font: 600 15px var(--font-heading) }
.stop-note { fill: var(--muted-foreground); font-size: 12px }
