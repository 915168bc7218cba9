.steps { margin: 0; padding: 0; list-style: none; --dot-size: 2rem }
.steps > li { margin: 0; padding-block: 0.75rem; border-top: 1px solid var(--border) }
.steps label { display: flex; align-items: center; gap: 0.875rem; cursor: pointer }
.steps label:has(:checked) > :not(input) { opacity: 0.45 }
.steps input { margin: 0 }
.amount { display: grid; flex: none; margin-inline-start: auto; text-align: end; font-variant-numeric: tabular-nums }
.amount strong { font-size: 1.375rem; line-height: 1.2 }
.amount small { font-weight: 400 }
.amount small:not(.warning) { color: var(--muted-foreground) }
.premix { display: flex; flex-wrap: wrap; align-items: center; gap: 0.5rem; margin: 0.5rem 0 0 4.625rem }

.needs { margin: 0; padding: 0; list-style: none; --dot-size: 1.25rem }
.needs > li { margin: 0; padding-block: 0.5rem; border-top: 1px solid var(--border) }
.need { display: flex; align-items: center; gap: 0.875rem }
.need strong { font-size: 1.0625rem }
.needs .premix { margin-inline-start: 1.875rem }

.total {
  display: flex;
  justify-content: space-between;
  margin-top: -1rem;
  padding-top: 0.75rem;
  border-top: 2px solid var(--foreground);
  font-size: 1.375rem;
  font-variant-numeric: tabular-nums;
}

@media (max-width: 40rem) { .premix { margin-inline-start: 1.875rem } }
@media print { .premix :global(button) { display: none } }
