.page { max-width: 84rem; margin-inline: auto; padding: 0.75rem 1.5rem 1rem; background: none }

header { display: flex; align-items: center; gap: 0.25rem; margin-bottom: 0.5rem }

h1 {
  margin: 0 auto 0 0;
  color: var(--brass);
  font: italic 400 clamp(1.2rem, 4.5vw, 1.75rem) var(--font-heading);
}

.tool { position: relative }

/* Today has a dot until it's won. */
.mark { position: absolute; top: calc(50% - 0.8rem); right: 0.2rem; width: 0.5rem; aspect-ratio: 1; border-radius: 50%; background: #ffc233 }

@media (forced-colors: active) {
  .mark { background: ButtonText }
}

main {
  display: grid;
  grid-template:
    "stage goal" auto
    "stage play" 1fr
    / minmax(0, max(26rem, 100dvh - 5.5rem)) minmax(22rem, 26rem);
  justify-content: center;
  gap: 1rem clamp(1.5rem, 4vw, 4rem);
}

.stage { grid-area: stage }
.goal { grid-area: goal }
.play { grid-area: play; align-self: start; --gap: 0.75rem; outline: none }

/* A phone, upright or on its side. The window alone sizes the table, so that the advice can't move
   it, and by svh, so that a toolbar which slides away can't either. */
@media (width < 52rem), (width < 62rem) and (height < 30rem) {
  .page { padding: 0.125rem 0.625rem 1rem }
  header { margin-bottom: 0 }
  .tool { padding-inline: 0.5rem }
  .tool span { display: none }
  main { grid-template: "goal" "stage" "play" / minmax(0, 34rem); gap: 0.25rem }
  .stage { justify-self: center; width: min(100%, max(19.25rem, 100svh - 28rem)) }
  .play { --gap: 0.25rem }
}

@media (36rem <= width < 62rem) and (height < 30rem) {
  main {
    grid-template: "stage goal" auto "stage play" 1fr / min(100svh - 3.5rem, 48vw) minmax(0, 28rem);
    column-gap: 1rem;
  }

  .stage { position: sticky; top: 0.25rem; align-self: start; width: 100% }
}
