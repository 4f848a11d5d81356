.settings, .sliders {
  display: grid;
  grid-template-columns: auto minmax(0, 1fr) 4.5rem;
  align-items: center;
  gap: 0.5rem 0.75rem;
}

.settings { min-width: 0; margin: 0; padding: 0; border: 0 }
.sliders, .choices { display: contents }

label, .name { color: var(--muted-foreground); font-size: 0.85rem; font-weight: 400 }
input { width: 100%; height: 1.75rem; min-height: 0 }
.setting { font-size: 0.85rem; text-align: end; white-space: nowrap }
.segmented { grid-column: span 2; display: flex; width: 100% }
.segmented button { flex: 1 1 0 }

@media not (forced-colors: active) {
  .segmented [aria-pressed="true"] { background: rgb(217 181 108 / 0.22); color: var(--ivory) }
}

.actions { display: flex; flex-wrap: wrap; gap: 0.125rem 0.5rem }
.actions :global(button) { min-height: 2.6rem }
.actions .primary { flex: 1 }

.notes { display: flex; gap: 0.5rem; width: 100%; font-size: 0.75rem; line-height: 1rem }
.cost { margin-inline-start: auto; color: var(--muted-foreground); font: inherit }
.newest-hint { display: none; margin: 0; color: var(--brass) }

/* On a phone, Pace and Spin share a row. The sliders come last, since a finger can do their job on
   the table. */
@media (width < 52rem), (width < 62rem) and (height < 30rem) {
  .settings { display: contents }
  .sliders { display: grid; order: 1; row-gap: 0.25rem }
  .choices { display: grid; grid: auto auto / auto-flow auto; gap: 0 0.5rem }
  .name { font-size: 0.75rem; line-height: 1rem }
  .segmented { grid-column: auto }
  .segmented button { flex-basis: auto; padding-inline: 0.25rem; font-size: 0.85rem }
  .actions :global(button) { padding-inline: 0.75rem }

  /* The list of slides, which has all the hints, is below the screen. */
  .newest-hint { display: block }
}
