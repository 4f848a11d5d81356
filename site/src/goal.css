/* On a short screen the picture gives way, so that the controls still fit. */
.brief {
  display: grid;
  grid-template-columns: minmax(0, max(10rem, 100dvh - 31.5rem)) minmax(8rem, 1fr);
  align-items: center;
  gap: 1rem;
}

h2 { margin: 0; font: 400 1.45rem/1.15 var(--font-heading) }
p { margin: 0.2rem 0; font-size: 0.85rem }

label { margin-top: 0.75rem }

.blank {
  display: grid;
  place-content: center;
  aspect-ratio: 1;
  margin: 0;
  padding: 1.5rem;
  border: 2px dashed var(--hairline);
  border-radius: 50%;
  text-align: center;
}

.tally { margin-top: 0.9rem }
.tally strong { display: block; font: 400 3.2rem/1 var(--font-heading); font-variant-numeric: lining-nums }
.tally.perfect { color: var(--brass) }

/* The sizes are fixed, so that the button stays put as its name, its note and the tally change. */
.making { display: grid; grid-template-columns: repeat(auto-fit, minmax(6rem, 1fr)); align-items: end; gap: 0.4rem }
.show-me { display: grid; width: 5.25rem }
.show-me :global(button) { padding-inline: 0 }
.show-me small { height: 1rem; color: var(--muted-foreground); font-size: 0.75rem; line-height: 1rem; text-align: center; white-space: nowrap }

@media (width < 52rem), (width < 62rem) and (height < 30rem) {
  .brief { grid-template-columns: clamp(7rem, 100svh - 41rem, 9.5rem) minmax(0, 13.5rem); justify-content: center; gap: 0.625rem }
  h2 { font-size: 1.25rem }
  .date { white-space: nowrap }
  p { margin: 0 }
  .blank { padding: 0.5rem }
  .making { grid-template-columns: minmax(0, 1fr) auto }
  .tally { margin-top: 0.15rem }
  .tally strong { display: inline; font-size: 2rem }
}
