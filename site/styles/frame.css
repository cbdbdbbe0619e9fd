/* On a wide screen the page fills the window, with the drawing beside a panel that scrolls. */

.app { max-width: 110rem; margin: auto; padding: 0 1.25rem 1.25rem; color: var(--ink) }

.masthead { display: flex; flex-wrap: wrap; align-items: center; justify-content: space-between; gap: 0.5rem 2rem; min-height: 5.25rem; padding: 0.75rem 0 }
.masthead h1 { font-size: 1.7rem; line-height: 1.15 }
.masthead p { margin: 0; color: var(--muted-foreground) }

[role="tablist"] { gap: 0.15rem; padding: 0.25rem; background: var(--paper); border: 1px solid var(--border); border-radius: 2rem; box-shadow: none }
[role="tab"] { margin: 0; padding: 0.45rem clamp(0.6rem, 2vw, 1.1rem); border: none; border-radius: 2rem; box-shadow: none }
[role="tab"][aria-selected="true"] { color: var(--primary-foreground); background: var(--primary) }
[role="tabpanel"] { margin: 0; padding: 0 }

.workspace { display: grid; grid-template-columns: minmax(0, 1fr); gap: 1.25rem }

.stage { display: flex; flex-direction: column; overflow: hidden; background: var(--wall); border: 1px solid var(--border); border-radius: 16px }
.toolbar { display: flex; flex-wrap: wrap; align-items: center; gap: 0.5rem; padding: 0.75rem }
.history { display: flex; margin-left: auto }
.picture { position: relative; aspect-ratio: 1000 / 760; overflow: hidden }
.picture svg[role] { display: block; width: 100%; height: 100%; overflow: visible }

.caption { min-height: 4.6rem; margin: 0; padding: 0.75rem 1rem; text-align: center; background: var(--paper); border-top: 1px solid var(--border) }
strong[class*="fate-"] { color: var(--fate) }

.stem-button { fill: transparent; outline: none; cursor: pointer; -webkit-tap-highlight-color: transparent }
.stem-button:focus-visible { fill: color-mix(in srgb, var(--spotlight) 55%, transparent) }
.clickable .cut-mark { cursor: pointer }
.cut-line, .letter-line, .stem-letter { pointer-events: none }
.aim { stroke: var(--ink); stroke-width: 2.5; stroke-dasharray: 5 3; pointer-events: none }

@media screen {
  .veiled { visibility: hidden }
}

@media screen and (max-width: 36rem) {
  .app { padding-inline: 0.6rem }
  [role="tablist"], [role="tab"] { flex: 1 1 auto; justify-content: center }
  [role="tab"] { height: auto; padding-inline: 0.3rem; font-size: 0.82rem; white-space: normal }
  .workspace { gap: 0.6rem }

  /* The extra height keeps the zoom buttons off the plant. */
  .picture { --label-size: 1.5; aspect-ratio: 1.05 }
}

@media screen and (min-width: 60rem) {
  .workspace { grid-template: minmax(0, 1fr) / minmax(0, 1fr) 25rem; height: max(32rem, 100dvh - 6.5rem) }
  .picture { flex: 1; min-height: 0; aspect-ratio: auto }
  .caption { min-height: 0 }
}
