.summary {
  display: flex;
  flex-wrap: wrap;
  gap: 0.75rem;
  align-items: center;
  justify-content: space-between;
}

progress { width: 100%; }

.question {
  display: flex;
  flex-wrap: wrap;
  gap: 1rem 1.5rem;
  align-items: center;
  justify-content: center;
  padding: 1rem 1.25rem;
  border-inline-start: 5px solid #1f7356;
}

.question.open { border-inline-start-color: var(--post-red); }
.picture { flex: 0 1 16.5em; font-size: 15px; }
.answers { display: grid; flex: 1 1 22rem; gap: 0.7rem; min-width: 0; }

/* The second column keeps its room when it's empty, so that choosing doesn't move the options. */
.meaning {
  display: grid;
  grid-template-columns: minmax(0, 1fr) 6rem;
  gap: 0.5rem;
  align-items: start;
  overflow-wrap: anywhere;
}

.meaning p { max-width: none; }
.summary button { border: 1px solid var(--input); background: var(--card); }
