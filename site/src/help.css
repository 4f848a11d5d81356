.help { display: grid; grid-template-columns: 1fr 12rem; gap: 1rem 2.5rem }

h3 { margin: 1.25rem 0 0.25rem; color: var(--brass); font: 400 1.15rem var(--font-heading) }
p { margin: 0 }

@media (width < 44rem) {
  .help { grid-template-columns: 1fr }
}
