.base-lane { border-top: 1px solid var(--rule) }
.base-lane .lane-label { font-weight: 400; white-space: nowrap }
.base-lane select { width: 11.5rem; min-height: 0; height: 1.7rem; padding-block: 0; font-size: 0.8rem }
.base-lane .track { min-height: 2.2rem }
.at-base { inset-block: 0.8rem; border-radius: 3px }
.at-base:not(.doubtful) { background: color-mix(in srgb, var(--ink) 45%, transparent) }

.trip-lane .lane-label { grid-row: span 2; padding-inline-end: 0.6rem }
.trip-lane.selected .lane-label { box-shadow: inset 3px 0 var(--ink) }
.trip-lane .plain { display: block; background: none; font-weight: 600; text-align: start }
.trip-lane .country::before { content: none }
.trip-dates { display: block; font-weight: 400; font-variant-numeric: tabular-nums }

.trip { inset-block: 0.15rem; min-width: 0.6rem; border-radius: 4px; background: var(--ink); box-shadow: 0 1px 3px #0005; cursor: grab; touch-action: none }
.trip:active { cursor: grabbing }
.trip::before { content: "drag" / ""; position: absolute; right: calc(100% + 0.75rem); top: 50%; translate: 0 -50%; z-index: 1; padding-inline: 0.15rem; border-radius: 3px; background: var(--sheet); color: var(--muted-foreground); font-size: 0.75rem; white-space: nowrap; pointer-events: none }

/* The grips are outside the bar, so that even a short trip can be held by its middle. */
.grip { position: absolute; inset-block: 0; width: 0.75rem; background: linear-gradient(var(--ink) 0 0) center / 3px 60% no-repeat; cursor: ew-resize }
.grip-start { right: 100% }
.grip-end { left: 100% }

.first-excess { position: absolute; inset-block: 0; width: 3px; translate: -50%; background: var(--over); outline: 1px solid var(--sheet); pointer-events: none }

.verdict { grid-column: -2; display: flex; flex-wrap: wrap; align-items: center; gap: 0 1rem; min-height: 2.3rem; padding: 0.2rem 0.6rem; font-size: 0.85rem }
.verdict .remark { font-weight: 600 }
.earliest { display: flex; align-items: center; gap: 0.6rem; margin-inline-start: auto }
.earliest ~ .remark { flex-basis: 100%; justify-content: end }
