.below { display: grid; grid-template-columns: minmax(0, 1fr) 26rem; grid-template-rows: auto 1fr; align-items: start; gap: 1rem }
.tables { grid-area: 1 / 1 / 3 / 2 }

.panel { display: grid; grid-template-columns: minmax(0, 1fr); gap: 0.75rem; padding: 1rem; background: var(--sheet); border: 1px solid var(--rule); border-radius: 0.75rem }

.absences { display: grid; grid-template-columns: minmax(0, 1fr); gap: 0.75rem }
.away-from { display: flex; align-items: center; gap: 0.75rem; white-space: nowrap }
.away-from select { width: auto; min-width: 0 }

.gap { display: grid; grid-template-columns: auto minmax(0, 1fr); align-items: start; gap: 1rem }
.gap h3 { font-size: 0.9rem; overflow-wrap: anywhere }
.gap strong { white-space: nowrap }
.gap .row { margin-top: 0.4rem }
.blank-stamp { display: grid; place-content: center; width: 4rem; height: 3.2rem; margin-top: 0.3rem; rotate: -6deg; border: 2px dashed; border-radius: 0.6rem; color: var(--doubt); font-size: 0.65rem; letter-spacing: 0.12em; line-height: 1.2; text-align: center; text-transform: uppercase }
.blank-stamp b { font-size: 1.15rem }
.gap:nth-of-type(even) .blank-stamp { rotate: 4deg }

.guide ul { display: grid; gap: 0.6rem; margin: 0; padding: 0; list-style: none }
.guide li { position: relative; margin: 0; padding-inline-start: 2.4rem }
.guide li::before { content: ""; position: absolute; left: 0; top: 0.2rem; width: 1.7rem; height: 1rem; border-radius: 3px; background: var(--key); print-color-adjust: exact }
.key-sure { --key: var(--fine) }
.key-doubtful { --key: repeating-linear-gradient(135deg, #d99a1c 0 2px, #e9a82540 2px 5px) }
.key-document { --key: linear-gradient(var(--foreground) 0 0) center / 100% 0.4rem no-repeat }
.key-window { --key: color-mix(in srgb, var(--primary-text) 18%, transparent) }
.key-over { --key: var(--over) }

@media (width < 64rem) {
  .below { grid-template-columns: minmax(0, 1fr) }
  .tables { grid-area: auto }
}
