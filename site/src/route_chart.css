.chart { margin-inline: 0; padding: 1rem 1.75rem .75rem 3rem }
svg { display: block; overflow: visible; width: 100%; height: 218px }
.axes line { stroke: var(--border) }
.axes text { fill: var(--muted-foreground); font-size: 12px }
.gap { fill: var(--poor); fill-opacity: .14; stroke: var(--poor); stroke-dasharray: 3 3 }
.dot { fill: var(--tone); opacity: .8 }
.has-plan .dot { opacity: .4 }
.dot.unusable { fill: transparent; stroke: var(--muted-foreground); opacity: .8 }
.floor { stroke: var(--waymark); stroke-width: 2; stroke-dasharray: 6 4 }
.leg { stroke: var(--primary-text); stroke-width: 2 }
.stop { fill: var(--primary-text) }
.stop-number { fill: var(--card); font-size: 10px; font-weight: 700; pointer-events: none }

figcaption { display: flex; justify-content: space-between; gap: .5rem 1rem; margin-top: .5rem; font-size: .85rem; font-weight: 600 }
.legend { display: flex; flex-wrap: wrap; justify-content: center; gap: .25rem 1rem; font-weight: 400; color: var(--muted-foreground) }
.legend i { display: inline-block; box-sizing: border-box; width: 8px; height: 8px; margin-inline-end: .35rem; border-radius: 50%; vertical-align: middle }
.legend .key-stop { width: 12px; height: 12px; background: var(--primary-text) }
.legend .key-floor { width: 18px; height: 0; border-radius: 0; border-top: 2px dashed var(--waymark) }
.legend .key-gap { width: 14px; height: 12px; border-radius: 0; border: 1px dashed var(--poor); background: color-mix(in srgb, var(--poor) 14%, transparent) }
.legend .key-hostel { background: var(--tone) }
.legend .key-unusable { border: 1px solid var(--muted-foreground) }

@media (max-width: 48rem) {
  .stop { r: 4.5px }
  .dot { r: 2.5px }
  .stop-number { display: none }
  .axes text { font-size: 10px }
  figcaption { flex-wrap: wrap }
  .legend { order: 1; width: 100% }
}
