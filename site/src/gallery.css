/* The calendar is above the twelve, or beside them if there's room. */
.gallery { display: flex; flex-direction: column-reverse; gap: 0.5rem; margin-top: 0 }

@media (width >= 72rem) {
  .gallery { display: grid; grid-template-columns: minmax(0, 1fr) 22rem; gap: 1.5rem }
}

h3 { margin: 0.5rem 0 0; color: var(--muted-foreground); font: italic 400 1rem var(--font-heading) }

.tiles { display: grid; grid-template-columns: repeat(4, 1fr); gap: 0.5rem; margin: 0.25rem 0 0 }

.tile {
  display: grid;
  grid-template-columns: 100%;
  gap: 0.1rem;
  padding: 0.5rem 1rem;
  border-radius: var(--radius);
  text-align: center;
}

.tile strong { margin-top: 0.25rem; font: 400 1rem var(--font-heading); white-space: nowrap }
.solved .standing::before { content: "★ " }
.solved span { border-radius: 50%; box-shadow: 0 0 1.1rem rgb(255 194 51 / 0.55) }

@media not (forced-colors: active) {
  .tile:hover, .tile[aria-current="true"] { background: rgb(217 181 108 / 0.12) }
  .tile small { color: var(--muted-foreground) }
  .solved .standing { color: var(--brass) }
}

@media (width < 44rem) {
  .tiles { grid-template-columns: 1fr 1fr }
  .tile { padding-inline: 0.4rem }
}
