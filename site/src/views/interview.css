.interview { display: grid; grid-template-columns: minmax(0, 3fr) minmax(0, 2fr); gap: 1rem }

@media (max-width: 58rem) {
  .interview { grid-template-columns: minmax(0, 1fr) }
}
