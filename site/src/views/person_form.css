.person-form {
  width: min(48rem, 100vw - 1rem);
  max-width: none;
  padding-bottom: 0;
  scroll-padding-bottom: 9rem;
}

form { display: grid; grid-template-columns: minmax(0, 1fr); gap: 1rem; max-width: none; }

header {
  display: flex;
  flex-wrap: wrap;
  gap: 0.75rem;
  align-items: center;
  justify-content: space-between;
}

.name { display: grid; grid-template-columns: 1fr 1fr 1fr 6rem; gap: 0.75rem; }
.name input { width: 100%; min-width: 0; }
.titles { display: flex; flex-flow: row wrap; gap: 0.4rem 1.1rem; }

.other-names {
  display: grid;
  grid-template-columns: repeat(auto-fit, minmax(13rem, 1fr));
  gap: 0.4rem 0.75rem;
  align-items: start;
}

.other-names > small { grid-column: 1 / -1; }
.name-list { display: grid; grid-template-columns: minmax(0, 1fr); gap: 0.4rem; }

/* The buttons and any refusal stay in sight, however long the form is. */
footer {
  position: sticky;
  bottom: 0;
  display: flex;
  flex-wrap: wrap;
  gap: 0.6rem;
  justify-content: end;
  margin: 0;
  padding: 0.9rem 0;
  border-top: 1px solid var(--border);
  background: var(--popover);
}

footer p { flex-basis: 100%; max-width: none; overflow-wrap: anywhere; }

@media (width < 36rem) {
  .name { grid-template-columns: 1fr 1fr; }
}
