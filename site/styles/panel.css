/* The figures, the requirements and the list of cuts. */

.panel { display: flex; flex-direction: column; overflow: hidden; background: var(--paper); border: 1px solid var(--border); border-radius: 16px }
.panel h2 { margin: 0; font-size: 1.25rem }
.panel section { padding: 0.9rem 1rem; border-top: 1px solid var(--border); outline: none }
.panel-body { flex: 1; overflow-y: auto }

.summary { display: flex; justify-content: space-between; gap: 0.75rem; margin: 0; padding: 0.9rem 1rem }
.summary dt { font-size: 0.82rem; color: var(--muted-foreground) }
.summary dd { margin: 0; font: 700 2.1rem / 1.1 var(--font-heading); font-variant-numeric: lining-nums; color: var(--fate) }
.summary small { font: 0.85rem var(--font-sans); color: var(--muted-foreground) }
.summary .short { --fate: var(--alarm) }

.parent-warning { display: flex; gap: 0.6rem; margin: 0; padding: 0.7rem 1rem; background: color-mix(in srgb, var(--alarm) 11%, var(--paper)) }
.parent-warning svg { flex: none; margin-top: 0.15rem }
.parent-warning :is(svg, strong) { color: var(--alarm) }

/* It's below the sliders, so that it doesn't push away one that's being dragged. */
.panel-body .parent-warning { position: sticky; top: 0; z-index: 1 }

.requirements { display: grid; grid-template-columns: 1fr 1fr; align-items: end; gap: 0.5rem 1.1rem }
.requirements h2, .stem-by-stem { grid-column: 1 / -1 }
.requirements label { gap: 0; font-size: 0.82rem; font-weight: 400 }
.requirements span { display: flex; align-items: baseline; justify-content: space-between; gap: 0.25rem }
.requirements b { font-size: 1rem }
.requirements [type="range"] { width: 100% }
.requirements .stem-by-stem { justify-self: start; gap: 0.5rem; min-height: 1.75rem }

.cuts header { display: flex; align-items: center; gap: 0.25rem; margin-bottom: 0.5rem }
.cuts h2 { margin-right: auto }

.steps { margin: 0 -0.5rem; padding: 0; list-style: none }
.step { display: grid; grid-template-columns: auto minmax(0, 1fr) auto; align-items: start; gap: 0.3rem 0.65rem; margin: 0; padding: 0.55rem 0.5rem; border-radius: var(--radius) }
.step.current { background: color-mix(in srgb, var(--spotlight) 16%, transparent) }
.step h3 { margin: 0; font: 600 0.9rem / 1.35 var(--font-sans); letter-spacing: 0 }
.step textarea { grid-column: 2 / -1; min-height: 0; padding: 0.35rem 0.55rem; resize: none; border-color: var(--border); box-shadow: none }
.step-number { display: grid; place-items: center; width: 1.7rem; height: 1.7rem; margin-top: 0.25rem; font-weight: 700; color: var(--wall); background: var(--fate); border-radius: 50% }
.outcome { margin: 0; font-size: 0.85rem; color: var(--muted-foreground) }
