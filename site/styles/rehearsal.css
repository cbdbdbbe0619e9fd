/* The potting bench, and the panel that steps through the cuts. */

.shelf { fill: light-dark(#c8a877, #6b573a) }
.tub { fill: #66746d }
.tub-rim { fill: #84938b }
.tub-label { font: italic 20px var(--font-heading); fill: white }

.nursery-pot .soil { stroke: #b9d6da; stroke-width: 4; stroke-linejoin: round }
.nursery-pot rect { fill: var(--cutting) }
.nursery-pot text { font-size: 15px; font-weight: 700; fill: var(--wall) }
.root { fill: none; stroke: #f7eed6; stroke-width: 1.8; stroke-dasharray: 1 }

:is(.cut-mark, .cut-line).later { --fate: light-dark(#8b938c, #79837c) }

.playback { display: flex; gap: 0.5rem; padding: 1rem }
.playback button { min-height: 2.75rem }
.playback .primary { flex: 1 }

.rehearsal [aria-live] { min-height: 11.5rem }
.rehearsal .step { margin-top: 0.6rem; padding: 0.85rem }
.rehearsal .step h3 { font-size: 1rem }
.rehearsal .note { font-size: 1.15rem }
.result { margin: 0.6rem 0 0; font-size: 1.05rem }

.primer { display: block; margin: 0 }
.primer dt { margin-top: 0.75rem; font-weight: 600; color: var(--ink) }
.primer dd { margin: 0; color: var(--muted-foreground) }

@media (prefers-reduced-motion: no-preference) {
  .root { animation: take-root 1.4s 0.7s backwards }
  @keyframes take-root { from { stroke-dashoffset: 1 } }
}
