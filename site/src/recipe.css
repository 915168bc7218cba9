@media (min-width: 52rem) {
  .panels { grid-template-rows: auto 1fr }
  .beside { grid-row: span 2 }
}
