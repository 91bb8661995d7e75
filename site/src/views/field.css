.field-card { display: grid; grid-template-columns: minmax(0, 1fr); gap: .5rem; padding: .875rem 1rem }
.toolbar { display: flex; flex-wrap: wrap; align-items: end; gap: .5rem .75rem }
.field-frame { min-height: 18rem; max-height: max(33rem, 100dvh - 22.75rem) }

/* The zoom buttons have a strip of their own, since the picture's margin shrinks as the field grows. */
.field-frame { width: calc(100% - 2.25rem) }
.field-frame :global(.zoomable-buttons) { flex-direction: column; inset-inline-end: -2.25rem }

.field { width: 100%; height: 100%; text-anchor: middle; font-variant-numeric: tabular-nums }
.field:focus:not(:focus-visible) { outline: none }
.field:focus-visible { outline-offset: -2px }
.axes { font-size: 10px; fill: var(--muted-foreground) }
.hatch-ground { fill: var(--held) }
.hatch-line { fill: var(--held-line) }

.tile { cursor: pointer }
.tile rect { fill: var(--ground) }
.tile text { fill: var(--ink) }
.tile .name { font-size: 9.5px }
.tile .figure { font-size: 13px; font-weight: 600 }
.tile.look-held rect { fill: url(#hatch) }
.tile.look-missing rect { stroke: var(--ink); stroke-dasharray: 3 3 }
.tile.look-alley .figure, .tile.look-missing .figure { font-weight: 400 }
.tile:hover rect, .tile.kin rect { stroke: var(--foreground); stroke-width: 1.25 }
.tile[aria-selected=true] rect { stroke: var(--foreground); stroke-width: 3.5; stroke-dasharray: none }
.tile .pin { fill: var(--pin); stroke: var(--card); stroke-width: 1.5 }
.tile .joined { stroke: var(--ink); stroke-width: 1.8 }

/* On a phone, the zoom buttons' strip is under the picture. */
@media (max-width: 40rem) {
  .field-frame { width: 100%; margin-bottom: 2.25rem }
  .field-frame :global(.zoomable-buttons) { flex-direction: row; inset-inline-end: 0; bottom: -2.25rem }
}

.legend { display: flex; flex-wrap: wrap; gap: .25rem 1.125rem; margin: 0; padding: 0; list-style: none; font-size: .8125rem; color: var(--muted-foreground) }
.legend li { display: flex; align-items: center; gap: .375rem; margin: 0 }
.legend i { width: 1rem; height: .8125rem; border-radius: 3px; background: var(--ground) }
.legend .scale span { display: flex; gap: 1px }
.legend .look-held { background: repeating-linear-gradient(135deg, var(--held) 0 3px, var(--held-line) 3px 6px) }
.legend .look-missing { border: 1px dashed }
.legend .pin { width: .625rem; height: .625rem; border-radius: 50% 50% 0; rotate: 45deg; background: var(--pin) }
