.page { max-width: 84rem; margin-inline: auto; padding: 0.75rem 1.5rem 1rem; background: none }

header { display: flex; align-items: center; gap: 0.25rem; margin-bottom: 0.5rem }

h1 {
  margin: 0 auto 0 0;
  color: var(--brass);
  font: italic 400 clamp(1.2rem, 4.5vw, 1.75rem) var(--font-heading);
}

main {
  display: grid;
  grid-template:
    "stage goal" auto
    "stage play" 1fr
    / minmax(0, max(26rem, 100dvh - 5.5rem)) minmax(22rem, 26rem);
  justify-content: center;
  gap: 1rem clamp(1.5rem, 4vw, 4rem);
}

.stage { grid-area: stage }
.goal { grid-area: goal }
.play { grid-area: play; align-self: start; --gap: 0.75rem; outline: none }

@media (width < 52rem) {
  .page { padding-inline: 0.625rem }
  .tool { padding-inline: 0.5rem }
  .tool span { display: none }
  main { grid-template: "goal" "stage" "play" / minmax(0, 34rem); gap: 0.625rem }
}
