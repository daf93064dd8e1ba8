.airmail { height: 8px; background: var(--airmail); font-size: 20px; }

.page,
main {
  display: grid;
  grid-template-columns: minmax(0, 1fr);
  gap: 1.5rem;
}

.page { max-width: 76rem; margin-inline: auto; padding: 1.25rem clamp(0.75rem, 3vw, 2rem) 2rem; }

.masthead { display: flex; gap: 0.8rem; align-items: center; }
.masthead hgroup { gap: 0; }
.masthead button { flex: none; margin-inline-start: auto; }
h1 { font-size: clamp(1.25rem, 4vw, 1.75rem); line-height: 1.15; }

.emblem {
  display: grid;
  flex: none;
  place-items: center;
  width: 2.9rem;
  height: 2.9rem;
  border-radius: 50%;
  background: var(--post-red);
  color: #fff;
  font-size: 1.4rem;
}

footer { font-size: 0.85rem; text-align: center; }

@media (width < 36rem) {
  .masthead p { display: none; }
}

@media print {
  .page, main { display: block; padding: 0; }
}
