.limit-lane { grid-template-rows: auto 1fr; border-top: 1px solid var(--rule); break-inside: avoid }
.limit-lane .lane-label { grid-row: span 2; display: grid; grid-template-columns: minmax(0, 1fr); align-content: start; gap: 0; padding-block: 0.6rem; position: relative }
.limit-lane h2 { padding-inline-end: 2rem; font-size: 1.1rem; overflow-wrap: anywhere }
.limit-lane .edit { position: absolute; top: 0.45rem; right: 0.6rem }
.limit-lane .track { grid-area: 2 / 2; min-height: 5rem }

.reading { display: flex; align-items: baseline; gap: 0.4rem; white-space: nowrap; font-size: 0.8rem }
.reading strong { font-size: 1.5rem; line-height: 1.3; font-variant-numeric: tabular-nums }
.margin { margin-inline-start: auto; font-weight: 600 }
.rule { font-size: 0.78rem; line-height: 1.35 }

.remarks { grid-area: 1 / 2; display: flex; flex-wrap: wrap; gap: 0 1rem; padding: 0.35rem 0.6rem; font-size: 0.78rem }
.remark { display: flex; align-items: start; gap: 0.35em }
.remark svg { flex: none; width: 1.1em; height: 1lh }
/* Its words change as the pointer moves, so whether it wraps mustn't depend on them. */
.aside { flex: 1 0 13.25rem; text-align: end }

.window { background: color-mix(in srgb, var(--primary-text) 9%, transparent); border-left: 1px solid color-mix(in srgb, var(--primary-text) 40%, transparent) }

.chart { position: absolute; inset: 0.5rem 0 0; pointer-events: none }
.chart svg { display: block; width: 100%; height: 100%; overflow: visible }
.chart path { vector-effect: non-scaling-stroke; stroke-linejoin: round }
.chart .highest { fill: color-mix(in srgb, #e9a825 35%, transparent); stroke: #d99a1c }
.chart .lowest { fill: color-mix(in srgb, var(--ink) 24%, var(--sheet)); stroke: var(--ink); stroke-width: 1.5 }
.chart .maybe-over { fill: var(--doubt) }
.chart .over { fill: var(--over) }

.threshold { position: absolute; inset-inline: 0; border-top: 1px dashed; color: var(--fine); font-size: 0.7rem }
.threshold.ceiling { color: var(--over) }
.threshold span { position: absolute; left: 0.5rem; translate: 0 -55%; padding-inline: 0.25rem; border-radius: 3px; background: var(--sheet) }
.marker { position: absolute; box-sizing: content-box; padding: 4px; translate: -50% 5px; border: 1px solid var(--sheet); border-radius: 5px; background: var(--primary-text) }
