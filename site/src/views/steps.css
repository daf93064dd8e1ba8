#steps-top { outline: none; scroll-margin-top: 6rem; }

.steps { display: flex; gap: 0; }

.steps :global([role="tab"]) {
  flex: 1;
  gap: 0.5rem;
  justify-content: center;
  height: auto;
  padding: 0.6rem 0.25rem;
  font-size: 1rem;
}

.step-number {
  display: grid;
  place-items: center;
  width: 1.6rem;
  height: 1.6rem;
  border: 1.5px solid;
  border-radius: 50%;
  font-size: 0.85rem;
  font-weight: 600;
}

.steps :global([aria-selected="true"]) .step-number {
  border-color: transparent;
  background: var(--primary);
  color: var(--primary-foreground);
}

.panel {
  display: grid;
  grid-template-columns: minmax(0, 1fr);
  gap: 1.25rem;
  margin: 0;
  padding: 0;
}

.onward { justify-self: end; min-height: 2.75rem; padding-inline: 1.25rem; font-size: 1rem; }

@media (width < 40rem) {
  .steps :global([role="tab"]) {
    flex-direction: column;
    gap: 0.2rem;
    font-size: 0.85rem;
    position: relative;
  }

  .badge { position: absolute; inset: 0.4rem auto auto calc(50% + 0.9rem); }
}

@media print {
  .panel { display: block; }
}
