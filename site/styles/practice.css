/* The task, the scissors and what's said of each cut. */

.task { display: flex; flex-wrap: wrap; align-items: center; justify-content: space-between; gap: 0.15rem 0.75rem; padding: 0.75rem 1rem 0.4rem }
.task h2 { margin: 0; font-size: 1.5rem; line-height: 2.25rem; font-variant-numeric: lining-nums }
.task p { width: 100%; margin: 0; font-size: 0.9rem; color: var(--muted-foreground) }

.practice .stem-button[aria-pressed="true"] { fill: color-mix(in srgb, var(--spotlight) 45%, transparent) }
.practice .stem-button:focus-visible { stroke: var(--ink); stroke-width: 2 }
.practice .cut-mark { cursor: auto }
.practice .aim { stroke: var(--alarm); stroke-width: 4; stroke-dasharray: none }

.controls { display: flex; flex-wrap: wrap; align-items: center; justify-content: end; gap: 0.5rem; text-align: start }
.controls p { flex: 1 1 10rem; margin: 0; outline: none }
.controls .row { flex-wrap: nowrap }
.controls button { min-height: 2.75rem }
.controls .primary { min-width: 6.5rem }
.grade strong { margin-right: 0.35rem; font: 700 1.5rem / 2.75rem var(--font-heading) }

.remark { display: flex; grid-column: 2 / -1; gap: 0.4rem; margin: 0; font-size: 0.9rem }
.remark svg { flex: none; margin-top: 0.15rem }
.mistake { font-weight: 600; color: var(--alarm) }

.again { display: flex; flex-wrap: wrap; gap: 0.5rem; padding: 0.75rem 1rem; border-top: 1px solid var(--border); outline: none }
.again button { flex: 1 1 auto }
