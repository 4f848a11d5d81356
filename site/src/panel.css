.panel { width: 48rem; max-width: calc(100vw - 1rem); border: 1px solid var(--hairline); background: #101a22 }

@media (width >= 72rem) {
  .panel:has(:global(.gallery)) { width: 71.5rem }
}

header { display: flex; align-items: center; justify-content: space-between }
h2 { margin: 0; color: var(--brass); font: italic 400 1.6rem var(--font-heading) }
