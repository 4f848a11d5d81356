.calendar { width: 100%; max-width: 26rem; margin-inline: auto }

.month { display: flex; align-items: center; gap: 0.25rem }
h3 { margin: 0 auto 0 0; color: var(--muted-foreground); font: italic 400 1rem var(--font-heading) }

.days { display: grid; grid-template-columns: repeat(7, minmax(0, 1fr)); gap: 2px; text-align: center }
.weekday { color: var(--muted-foreground); font-size: 0.75rem }

.day {
  display: grid;
  grid-template: 1.4rem auto / 100%;
  align-content: start;
  gap: 0;
  min-height: 2.75rem;
  padding: 0.125rem 0;
  border-radius: 6px;
  text-align: center;
}

.day small { font-size: 0.65rem; line-height: 1rem }
.day :global(.medal) { display: block; margin-inline: 1px; padding: 0 }

@media not (forced-colors: active) {
  .day { background: rgb(255 255 255 / 0.04) }
  .day:disabled { background: none; opacity: 0.35 }
  .day:enabled:hover, .day[aria-current="true"] { background: rgb(217 181 108 / 0.18) }
  .today { box-shadow: inset 0 0 0 1px var(--brass) }
  .day small { color: var(--muted-foreground) }
}

@media (forced-colors: active) {
  .today span { font-weight: 700; text-decoration: underline }
}

.streak { margin: 0; color: var(--brass); font: 400 1rem var(--font-heading) }
