.weight { display: flex; flex-wrap: wrap; align-items: end; justify-content: space-between; gap: 1rem }
.grams { width: 9.5rem; font-size: 1.5rem }
.grams input { font-size: inherit; font-weight: 600; font-variant-numeric: tabular-nums }

@media print { .segmented { display: none } }
