.settings {
  display: grid;
  grid-template-columns: auto minmax(0, 1fr) 4.5rem;
  align-items: center;
  gap: 0.5rem 0.75rem;
  min-width: 0;
  margin: 0;
  padding: 0;
  border: 0;
}

label, .name { color: var(--muted-foreground); font-size: 0.85rem; font-weight: 400 }
input { width: 100%; height: 1.75rem; min-height: 0 }
.setting { font-size: 0.85rem; text-align: end; white-space: nowrap }
.segmented { grid-column: span 2; display: flex; width: 100% }
.segmented button { flex: 1 1 0 }
.segmented [aria-pressed="true"] { background: rgb(217 181 108 / 0.22); color: var(--ivory) }

.actions { display: flex; flex-wrap: wrap; gap: 0.5rem }
.actions button { min-height: 2.6rem }
.actions .primary { flex: 1 }

/* On a phone, the buttons stay in reach while the table is in view. */
@media (width < 52rem) {
  .actions { position: sticky; bottom: 0; padding-block: 0.4rem; background: #090e13 }
}
