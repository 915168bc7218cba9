.bowl-fields { min-width: 0 }
.bowl-fields :global(.formula) { padding-top: 1rem; border-top: 1px solid var(--border) }
.placed { overflow-wrap: anywhere }
