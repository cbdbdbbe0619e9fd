/* The cutting guide, on the screen and on paper. */

.printout { max-width: 58rem; margin: auto; padding: clamp(1rem, 4vw, 2.5rem); background: var(--paper); border: 1px solid var(--border); border-radius: 4px; box-shadow: 0 6px 24px #3a2a1014 }
.printout > header { display: flex; flex-wrap: wrap; align-items: start; gap: 0.5rem; padding-bottom: 0.75rem; border-bottom: 2px solid }
.printout hgroup { flex: 1 1 18rem }
.printout h2 { font-size: 1.6rem; line-height: 1.2 }
.printout .parent-warning { margin-top: 0.75rem; border: 2px solid var(--alarm) }

.overview { display: flex; flex-wrap: wrap; align-items: center; gap: 0 1rem; margin: 1.25rem 0 0.5rem }
.overview > svg { flex: 5 1 22rem; min-width: 0; overflow: visible }
.overview .posed { transition: none }

/* The drawing is smaller here, so its labels are larger. */
.overview > svg { --label-size: 1.35 }

.expectations { display: grid; flex: 1 1 14rem; gap: 0.5rem; min-width: 0 }
.expectations p { margin: 0 }
.pots { font: 1.8rem / 1 var(--font-heading); font-variant-numeric: lining-nums }
.pots strong { color: var(--cutting) }
.ledger { --background: var(--paper); --card: var(--paper) }
.ledger :is(th, td) { height: auto; padding: 0.3rem 0.45rem }
.ledger tbody tr:last-child { font-weight: 700 }

.advice, .method { margin: 0 0 0.75rem }
.printout .steps { margin: 0 }
.printout .step { padding-inline: 0; border-top: 1px solid var(--border); border-radius: 0; break-inside: avoid }
.tick-box { width: 1.1rem; height: 1.1rem; margin-top: 0.5rem; border: 1.5px solid var(--muted-foreground); border-radius: 3px }
.note { grid-column: 2 / -1; margin: 0; font: italic 1rem / 1.35 var(--font-heading); white-space: pre-wrap; overflow-wrap: anywhere }

@media screen {
  .paper-only, .tick-box { display: none }
}

@media print {
  @page { margin: 14mm }
  .app { padding: 0 }
  .masthead, .workspace, .toasts, .printout button { display: none }
  .printout { max-width: none; padding: 0; border: none; box-shadow: none; print-color-adjust: exact }
}
