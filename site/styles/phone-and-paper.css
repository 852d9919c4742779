/* On a narrow screen, each lane's label goes above its track, which then has the whole width. */
@media screen and (width < 48rem) {
  .example-note { order: 1; flex: 1 1 100% }
  .toolbar { gap: 0.35rem; padding-inline: 0.5rem }
  .toolbar > button { padding-inline: 0.5rem; font-size: 0.8rem }
  .toolbar .zoom { margin-inline-start: auto }

  .lane { display: flex; flex-direction: column }
  .lane-label { padding: 0.3rem 0.6rem 0; border: 0 }
  .stay-lane .lane-label { font-size: 0.8rem }
  .axis { position: static }
  .tick { font-size: 0.62rem; padding-left: 0.1rem }
  .trip-lane .track { min-height: 2.6rem }
  .trip-lane.selected .lane-label { box-shadow: none }
  .verdict { gap: 0.3rem; padding-block: 0.5rem }
  .earliest { flex: 1 1 100%; justify-content: space-between }
  .earliest ~ .remark { justify-content: start }
  .editor .segmented button { min-width: 0; height: auto; padding-inline: 0.25rem; white-space: normal }
  .aside { flex-basis: 100%; text-align: start }
  .tables [role=tablist] { justify-content: space-between; max-width: 24rem; gap: 0.25rem }
  .tables [role=tab] { font-size: 0.8rem }
}

@media screen {
  .panel.printed { display: none }
}

@media print {
  html:root { --paper: white; --sheet: white }
  main.page { display: block; padding: 0 }
  .toolbar, .tools, .edit, .trip::before, .panel.tables, .page button:not(.plain, th *) { display: none }
  .strip { --label-width: 17rem; margin-top: 1rem }
  .axis { position: static }
  .below { display: block }
  .panel { display: block; margin-top: 1rem }
  .printed h2, .printed .summed-up { break-after: avoid }
  .printed td:first-child { white-space: nowrap }
  /* The look would print an open form in place of the record. */
  .page dialog { display: none }
  .gap, .guide { margin-top: 1rem; break-inside: avoid }
}
