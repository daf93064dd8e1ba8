.move-fields {
  position: relative;
  display: grid;
  grid-template-columns: repeat(auto-fit, minmax(min(16rem, 100%), 1fr));
  gap: 0.6rem 0.75rem;
  padding: 0.8rem 1rem 1rem;
  border-radius: var(--radius);
  background: light-dark(#fff7d9, #332e1b);
}

/* A floated legend is laid out as one of the grid's cells. */
legend { float: left; grid-column: 1 / -1; margin: 0; padding: 0; font-weight: 600; }
input { width: 100%; }
.move-fields button { position: absolute; inset: 0.5rem 0.5rem auto auto; }
