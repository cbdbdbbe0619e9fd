/* The plant, wherever it's drawn. */

.species-pothos { --blade: #3f9149; --edge: #22602f; --marking: #e3dc72; --stem: #7fa843 }
.species-coleus { --blade: #9bc247; --edge: #587f27; --marking: #6f1d42; --flame: #ee5c8d; --stem: #8da556 }
.species-zebrina { --blade: #69397f; --edge: #43215a; --marking: #bfd8ca; --stem: #9c6ba3 }
.species-jade { --blade: #58a368; --edge: #a5503f; --marking: #9dd3a0; --stem: #8c8657 }

.posed { transition: transform 0.7s cubic-bezier(0.3, 0, 0.2, 1) }

.blade { fill: color-mix(in oklab, var(--blade), var(--tint, var(--blade)) 16%); stroke: var(--edge); stroke-width: 2; stroke-linejoin: round }
.shade-1 { --tint: #10301c }
.shade-2 { --tint: #f1f0a8 }
.marking { fill: var(--marking) }
.flame { fill: var(--flame) }
.vein { fill: none; stroke: var(--edge); stroke-width: 2; stroke-linecap: round }
.stalk { stroke: var(--stem); stroke-width: 3.2; stroke-linecap: round }
.stem { fill: none; stroke: var(--stem) }
.stem.uncut { stroke-linecap: round }
.node { fill: #fff8dc; stroke: color-mix(in oklab, var(--stem), black 40%); stroke-width: 2.2 }

/* Waste is drawn withered. */
.plant .fate-waste { --blade: #bd9b69; --edge: #85653c; --marking: #dcc69b; --flame: #a5835a; --stem: #a98a5d }

/* The layer is faded as a whole, so that a piece's circles merge into one shape. */
.halos { opacity: 0.3 }
.halo { fill: transparent; transition: fill 0.2s }
.halo.lit { fill: var(--spotlight) }

/* A border is see-through, so that a leaf under it can still be counted. */
.border { opacity: 0.72 }
.border .clearing { color: var(--wall) }
.border .line { color: color-mix(in srgb, var(--fate), light-dark(black, white) 70%) }
.border .inside { color: color-mix(in srgb, var(--fate) 24%, var(--wall)) }
.border :is(path, ellipse) { fill: none; stroke: currentColor; stroke-linecap: round }
.border .inside ellipse { fill: currentColor }

/* The dashes tell waste from a cutting in black and white. */
.border .dashed :is(path, ellipse) { stroke-dasharray: 8 8; stroke-linecap: butt }

/* labeling.stet keeps room for labels up to a --label-size of 1.5. */
svg text { text-anchor: middle; dominant-baseline: central; user-select: none }
.stem-letter { font: italic calc(19px * var(--label-size, 1)) var(--font-heading); fill: var(--ink); stroke: var(--wall); stroke-width: 4; stroke-linejoin: round; paint-order: stroke }
.letter-line { stroke: var(--ink); stroke-width: 1.2 }
.cut-line { stroke: var(--fate); stroke-width: 2.5; stroke-dasharray: 5 3 }
.cut-mark circle { r: calc(14px * var(--label-size, 1)); fill: var(--fate); stroke: var(--wall); stroke-width: 2 }
.cut-mark text { fill: var(--wall); font-size: calc(16px * var(--label-size, 1)); font-weight: 700 }

.table { fill: light-dark(#e9dcc0, #37322a) }
.shadow { fill: #3a2a1026 }
.clay { fill: #c9744a }
.clay-shade { fill: #b05f3a }
.clay-rim { fill: #d38258 }
.clay-lip { fill: #e39d74 }
.soil { fill: #4b3626 }

@media (prefers-reduced-motion: reduce) {
  .posed { transition: none }
}
