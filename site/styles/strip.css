/* The strip is a stack of lanes. Each has a label, and a track that runs along the calendar. */
.strip { --label-width: 20rem; background: var(--sheet); border: 1px solid var(--rule); border-radius: 0.75rem; overflow: clip; print-color-adjust: exact }

.toolbar { display: flex; flex-wrap: wrap; align-items: center; gap: 0.5rem; padding: 0.5rem 1rem; border-bottom: 1px solid var(--rule) }
.toolbar p { margin-inline-start: auto; font-size: 0.8rem }
.toolbar .zoom { --gap: 0 }

.lane { display: grid; grid-template-columns: var(--label-width) minmax(0, 1fr) }
.lane-label { display: flex; align-items: center; justify-content: space-between; gap: 0.5rem; padding-inline: 1rem; border-inline-end: 1px solid var(--rule) }

.track { position: relative; min-height: 1.9rem; overflow: clip; user-select: none; touch-action: pan-y; cursor: crosshair }
.block, .gridline { position: absolute; inset-block: 0 }
.future { background: color-mix(in srgb, var(--rule) 30%, transparent); border-left: 1px solid var(--muted-foreground) }
.gridline { border-left: 1px solid color-mix(in srgb, var(--rule) 45%, transparent) }
.gridline.major { border-color: var(--rule) }

.cursor { position: absolute; inset-block: 0; width: 2px; translate: -1px; background: var(--primary-text); opacity: 0.7; pointer-events: none }
.cursor-date { position: absolute; top: 0.2rem; translate: -50%; z-index: 1; padding: 0.05rem 0.5rem; border-radius: 1rem; background: var(--primary); color: var(--primary-foreground); font-size: 0.75rem; font-weight: 600; white-space: nowrap }

.axis { position: sticky; top: 0; z-index: 3; background: var(--sheet); border-bottom: 1px solid var(--rule) }
.axis .track { height: 2.8rem; outline-offset: -2px }
.day-field { display: flex; align-items: center; gap: 0.5rem; white-space: nowrap }
.tick { --last-room: calc(100% - 4ch - 0.5rem); position: absolute; left: var(--at); bottom: 0.15rem; padding-left: 0.3rem; font-size: 0.75rem; color: var(--muted-foreground); white-space: nowrap }
.tick.major { color: var(--foreground); font-weight: 600 }
.tick.last-year { left: min(var(--at), var(--last-room)) }
/* A label that doesn't fit wraps to a second line, which is out of sight. */
.tick.gives-way { display: flex; flex-wrap: wrap; max-width: calc(var(--last-room) - var(--at)); height: 1lh; overflow: clip }
.tick.gives-way::before { content: ""; width: 0.1px; height: 100% }
/* No line for today, or for the chosen day, runs through the labels. */
.axis .cursor { bottom: 1.35rem }
.axis .future { border: 0 }

.bar { inset-block: 0.3rem; min-width: 2px; display: grid; place-items: center; container-type: inline-size; border-radius: 3px; background: var(--ink); color: var(--sheet); font-size: 0.7rem; font-weight: 600; line-height: 1 }
.doubtful { background: repeating-linear-gradient(135deg, color-mix(in srgb, var(--ink) 40%, transparent) 0 2px, transparent 2px 5px); outline: 1px dashed var(--ink); outline-offset: -1px; color: var(--foreground) }
.lone-stamp { inset-block: 0.1rem; min-width: 3px; border-radius: 2px; background: var(--doubt); pointer-events: none }
.certain { inset-block: 0.3rem; border-radius: 3px; background: color-mix(in srgb, var(--ink) 70%, var(--sheet)) }
.document { top: auto; height: 0.5rem; min-width: 0.5rem; border: 1px solid var(--sheet); border-radius: 0.25rem; background: var(--foreground) }
.document.set-aside { background: var(--doubt) }

.invitation { display: flex; flex-wrap: wrap; align-items: center; gap: 1rem 1.5rem; padding: 2rem clamp(1rem, 4vw, 3rem); border-top: 1px solid var(--rule) }
.axis + .invitation { border-top: 0 }
.invitation > svg { width: 3.5rem; height: 3.5rem; padding: 0.8rem; rotate: -6deg; border: 2px dashed; border-radius: 0.75rem; color: var(--primary-text) }
.invitation > div { flex: 1 1 14rem }
.invitation h2 { font-family: var(--font-heading); font-size: 1.35rem }

@container (width < 1.2rem) {
  .bar:not(.doubtful) > span { color: transparent }
}
