.bowl { display: flex; align-items: center; gap: 1.5rem }

.beaker {
  display: flex;
  flex: none;
  flex-direction: column-reverse;
  width: 6.5rem;
  height: 9.5rem;
  padding-top: 1rem;
  overflow: hidden;
  border: 2px solid var(--input);
  border-top: 0;
  border-radius: 0 0 1.25rem 1.25rem;
  print-color-adjust: exact;
}
.beaker span { flex-basis: 0; box-shadow: inset 0 1px #0002; transition: flex-grow 0.3s }
.beaker .is-closed { background-image: repeating-linear-gradient(135deg, #fff4 0 3px, transparent 3px 9px) }

.totals { display: grid; flex: 1; grid-template-columns: 1fr; gap: 0.5rem; margin: 0 }
.totals div { display: flex; justify-content: space-between; gap: 1rem }
.totals dt { color: var(--muted-foreground); font-weight: 400 }
.totals dd { margin: 0; font-weight: 600; font-variant-numeric: tabular-nums; white-space: nowrap }
