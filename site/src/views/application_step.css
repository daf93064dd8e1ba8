.verdict {
  display: flex;
  flex-wrap: wrap;
  gap: 0.75rem;
  align-items: center;
  justify-content: space-between;
}

.verdict button { min-height: 2.75rem; padding-inline: 1.25rem; font-size: 1rem; }
.alert { flex-basis: 100%; max-width: none; }

.sheet {
  display: grid;
  grid-template-columns: minmax(0, 1fr);
  gap: 1rem;
  color: var(--ink);
  font-size: 0.9rem;
  overflow-wrap: anywhere;
}

.draft {
  max-width: none;
  padding: 0.3rem;
  border: 3px double;
  color: var(--post-red);
  font-weight: bold;
  letter-spacing: 0.1em;
  text-align: center;
  text-transform: uppercase;
}

@media screen {
  .sheets {
    display: grid;
    grid-template-columns: repeat(auto-fit, minmax(min(28rem, 100%), 1fr));
    gap: 1.5rem;
    align-items: start;
  }

  .sheet {
    padding: clamp(1rem, 3vw, 2rem);
    background: #fff;
    box-shadow: 0 0 0 1px #0001, 0 3px 12px #0002;
  }

  .manila { border-radius: 14px; background: #f6e5ba; }
}

@media print {
  .manila { padding: 1.25rem; border: 1.5px dashed; break-before: page; }
}
