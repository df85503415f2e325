/* The TV guide, and the question that it asks before leaving an evening. */

.guide { width: 52rem; max-width: calc(100vw - 1rem); max-height: calc(100dvh - 1rem) }
.guide header { display: flex; align-items: center; justify-content: space-between; gap: 0.75rem }
.guide h2, .confirm h2 { font: var(--font-title); letter-spacing: 0 }
.guide > p { margin: 0.25rem 0 0.5rem }
.guide :is(div, table, thead, tr, th, td) { --row-background: var(--panel); background: var(--panel) }
.guide small { display: block; color: var(--faint); white-space: normal }
.guide .stars { font-size: 1.2rem }
.confirm h2 { margin-bottom: 1rem }

/* Each day takes two or three short lines, so that the week needs little scrolling. */
@media (max-width: 720px) {
  .guide { padding: 0.75rem }
  .guide h2 { font-size: 1.15rem }
  .guide :is(table, tbody) { display: block; min-width: 0 }
  .guide :is(thead, colgroup) { display: none }
  .guide tr { display: grid; grid-template: "day day earned" auto "purse best way-in" auto "goals goals way-in" auto / auto 1fr 6.5rem; gap: 0 0.6rem; height: auto; padding: 0.4rem 0; border-top: 1px solid var(--border) }
  .guide td { display: block; height: auto; padding: 0; border: 0; font-size: 0.85rem }
  .guide .day { grid-area: day; white-space: normal }
  .guide .day small { display: inline }
  .guide .purse { grid-area: purse; --label: "Purse " }
  .guide .goals { grid-area: goals; --label: "Goals " }
  .guide .best { grid-area: best; --label: "Best " }
  .guide td::before { content: var(--label, none); color: var(--faint) }
  .guide .earned { grid-area: earned; text-align: right }
  .guide .way-in { grid-area: way-in; align-self: center; text-align: right; line-height: 1.15 }
  .guide .way-in button { width: 100% }
}
