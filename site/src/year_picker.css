.years { margin: 0; padding: 0; border: 0; min-width: 0 }
.year-grid { display: grid; grid-template-columns: repeat(10, minmax(0, 1fr)); gap: 2px }
.year-grid label {
  position: relative; display: flex; align-items: center; justify-content: center; height: 2rem; border-radius: 4px; cursor: pointer;
  background: light-dark(#dcecd8, #24402b); font-size: .75rem; font-weight: 500; font-variant-numeric: tabular-nums;
}
.year-grid label:hover { box-shadow: inset 0 0 0 1.5px var(--foreground) }
.year-grid label.blocked { background: var(--muted); color: var(--muted-foreground); text-decoration: line-through }
.year-grid label:has(:checked) { background: var(--primary); color: var(--primary-foreground); font-weight: 700 }
.year-grid label.blocked:has(:checked) { background: #b3261e; color: white; text-decoration: none }
.year-grid label:has(:focus-visible) { outline: 2px solid var(--ring); outline-offset: 1px }
.year-grid input { position: absolute; inset: 0; width: 100%; height: 100%; margin: 0; opacity: 0; cursor: pointer }
@media (max-width: 26rem) { .year-grid label { font-size: .68rem } }
.verdict { display: grid; gap: .5rem }
.verdict p { margin: 0 }
.ways { display: grid; gap: .4rem }
.ways p { margin: 0 }
.ways button { justify-content: start; height: auto; text-align: start; white-space: normal; overflow-wrap: anywhere }
