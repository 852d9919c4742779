.below { display: grid; grid-template-columns: minmax(0, 1fr) 26rem; align-items: start; gap: 1rem }

.panel { display: grid; grid-template-columns: minmax(0, 1fr); gap: 0.75rem; padding: 1rem; background: var(--sheet); border: 1px solid var(--rule); border-radius: 0.75rem }

.gap { display: grid; grid-template-columns: auto minmax(0, 1fr); align-items: start; gap: 1rem }
.gap h3 { font-size: 0.9rem }
.gap .row { margin-top: 0.4rem }
.blank-stamp { display: grid; place-content: center; width: 4rem; height: 3.2rem; margin-top: 0.3rem; rotate: -6deg; border: 2px dashed; border-radius: 0.6rem; color: var(--doubt); font-size: 0.65rem; letter-spacing: 0.12em; line-height: 1.2; text-align: center; text-transform: uppercase }
.blank-stamp b { font-size: 1.15rem }
.gap:nth-of-type(even) .blank-stamp { rotate: 4deg }

@media (width < 64rem) {
  .below { grid-template-columns: minmax(0, 1fr) }
  .below > .stack { order: -1 }
}
