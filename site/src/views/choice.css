.options {
  display: grid;
  grid-template-columns: repeat(auto-fit, minmax(min(14rem, 100%), 1fr));
  gap: 0.6rem;
}

.option {
  display: flex;
  gap: 0.6rem;
  align-items: start;
  width: auto;
  margin: 0;
  padding: 0.65rem 0.8rem;
  border: 1px solid var(--border);
  border-radius: var(--radius);
  cursor: pointer;
  overflow-wrap: anywhere;
}

.option input { flex: none; margin-top: 0.15rem; }
.option span { display: grid; gap: 0.1rem; }
.option:hover { border-color: var(--input); }

.option:has(:checked) {
  border-color: var(--primary);
  background: color-mix(in srgb, var(--primary) 9%, transparent);
  box-shadow: 0 0 0 1px var(--primary);
}
