figure { margin-inline: 0 }
figcaption { --gap: 1rem }

.plot { display: grid; grid-template-columns: auto minmax(0, 1fr); gap: 1rem .6rem }
.counts, .times { display: flex; justify-content: space-between; gap: 1rem }
.counts { flex-direction: column; margin-block: -.6rem; text-align: end }
.times { grid-column: 2 }
.times > :last-child { text-align: end }

svg { width: 100%; height: 14rem; overflow: visible; border: solid var(--border); border-width: 0 0 1px 1px }
.line { fill: none; stroke: var(--series); stroke-width: 3; stroke-linejoin: round; vector-effect: non-scaling-stroke }
.legend::before { content: ""; display: inline-block; width: 1rem; height: .25rem; margin-inline-end: .4rem; vertical-align: middle; background: var(--series) }

/* The palette's third color is too like its first. */
.series-0 { --series: var(--chart-1) }
.series-1 { --series: var(--chart-2) }
.series-2 { --series: var(--chart-4) }
.series-3 { --series: var(--chart-5) }
.series-4 { --series: var(--chart-6) }
.series-5 { --series: var(--chart-7) }
