.notice {
  display: flex;
  align-items: center;
  gap: 0.75rem;
  min-height: 4.25rem;
  padding-block: 0.4rem;
  border-block: 1px solid var(--hairline);
}

.news { flex: 1 }
.message { margin: 0; line-height: 1.35 }
.award { display: flex; align-items: center; gap: 0.6rem; margin: 0.2rem 0 0; font-size: 0.85rem }
.solved .message { color: var(--brass); font: italic 1.35rem var(--font-heading) }
.solved .message:has(+ .award) { font-size: 1.15rem }
.countdown { color: var(--brass); font-variant-numeric: tabular-nums }

.slides { display: grid; gap: 0.4rem; margin: 0; padding: 0; counter-reset: slide }

.slides li {
  display: flex;
  align-items: center;
  gap: 0.6rem;
  margin: 0;
  color: var(--muted-foreground);
  font-size: 0.85rem;
}

.slides li::before {
  content: counter(slide);
  counter-increment: slide;
  flex: none;
  width: 1.5rem;
  border: 1px solid var(--hairline);
  border-radius: 50%;
  line-height: calc(1.5rem - 2px);
  text-align: center;
}

.slides li.used { color: var(--ivory) }
.slides li.used::before { background: var(--brass); color: #1c1408 }
.hint { color: var(--brass) }

@media (width < 52rem), (width < 62rem) and (height < 30rem) {
  .notice { min-height: 3.75rem; padding-block: 0.125rem }
  .message { font-size: 0.85rem; line-height: 1.3 }
  .solved .message { font-size: 1.15rem }
  .solved .message:has(+ .award) { font-size: 1rem; line-height: 1.1 }
  .award { margin-top: 0.125rem; line-height: 1.2 }
  .slides { order: 1 }
}
