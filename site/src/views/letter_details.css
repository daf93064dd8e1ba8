.details { width: min(48rem, 100vw - 1rem); max-width: none; }
.details[open] { display: grid; grid-template-columns: minmax(0, 1fr); gap: 1.25rem; }
.details > :global(*) { margin-block: 0; }

.top {
  display: flex;
  flex-wrap: wrap;
  gap: 1.25rem 1.75rem;
  justify-content: center;
  outline: none;
}

.top .stack { --gap: 0.7rem; flex: 1 1 16rem; min-width: 0; overflow-wrap: anywhere; }
.picture { flex: 0 1 16em; font-size: 19px; }
.meaning { font-weight: 600; }

ul { padding: 0; list-style: none; }

li {
  display: grid;
  margin: 0;
  padding: 0.3rem 0.75rem;
  border-inline-start: 3px solid var(--border);
}

li small { color: var(--muted-foreground); }
li[aria-current="date"] { border-color: var(--primary); background: var(--muted); }
