.brief { display: grid; grid-template-columns: minmax(0, 1fr) 8rem; align-items: center; gap: 1rem }

h2 { margin: 0; font: 400 1.45rem/1.15 var(--font-heading) }
p { margin: 0.2rem 0; font-size: 0.85rem }

.tally { margin-top: 0.9rem }
.tally strong { display: block; font: 400 3.2rem/1 var(--font-heading); font-variant-numeric: lining-nums }
.tally.perfect { color: var(--brass) }

@media (width < 52rem) {
  .brief { grid-template-columns: 9.5rem auto; justify-content: center }
  .tally { margin-top: 0.3rem }
  .tally strong { display: inline; font-size: 2rem }
}
