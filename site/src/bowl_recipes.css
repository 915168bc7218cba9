.bowls { display: grid; grid-template-columns: minmax(0, 1fr); gap: 2rem }
.bowl-recipe { padding-top: 0; border-top: 0 }

/* A bowl's name stays in sight for as long as any of its steps is. It stops under the top bar. */
.bowl-recipe > header {
  position: sticky;
  top: 3.25rem;
  z-index: 1;
  display: flex;
  flex-wrap: nowrap;
  align-items: center;
  justify-content: space-between;
  gap: 1rem;
  margin-bottom: 0.75rem;
  padding-block: 0.5rem;
  border-bottom: 2px solid var(--primary);
  background: var(--background);
}
h2:has(.bowl-name) { display: flex; align-items: center; gap: 0.625rem; margin: 0; font-size: clamp(1.25rem, 4vw, 1.5rem); line-height: 1.15 }
.bowl-name { overflow-wrap: anywhere }
.place {
  display: grid;
  flex: none;
  place-items: center;
  width: 1.75rem;
  height: 1.75rem;
  border-radius: 50%;
  background: var(--primary);
  color: var(--primary-foreground);
  font: 600 1rem var(--font-sans);
  print-color-adjust: exact;
}
header .facts { flex: none; gap: 1rem }
