.formula { display: grid; gap: 1rem; min-width: 0; --dot-size: 1.5rem }
ul { display: grid; gap: 0.625rem; margin: 0; padding: 0; list-style: none }
ul:empty { display: none }
li { display: flex; align-items: center; gap: 0.625rem; margin: 0 }
li > div { flex: none; width: 5.5rem }
li input { width: 100%; text-align: end; font-variant-numeric: tabular-nums }
li > :global(svg) { flex: none }
.alert { max-width: none; margin: 0; overflow-wrap: anywhere }
.percent { margin-inline-start: auto; font-variant-numeric: tabular-nums }
.adding { display: flex; flex-wrap: wrap; align-items: start; gap: 0.5rem }
.adding > div { flex: 1 1 12rem; min-width: 0 }
.adding :global(input) { width: 100% }
