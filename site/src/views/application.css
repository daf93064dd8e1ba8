header small {
  font-size: 0.7rem;
  font-weight: 600;
  letter-spacing: 0.12em;
  text-transform: uppercase;
}

h2 { font-size: 1.7rem; }

section { margin: 0; padding: 0; border: 1.5px solid; }

h3 {
  padding: 0.3rem 0.7rem;
  background: #e9edf4;
  font-size: 0.75rem;
  letter-spacing: 0.05em;
  text-transform: uppercase;
  break-after: avoid;
}

.entry { max-width: none; padding: 0.5rem 0.7rem; border-top: 1px solid; break-inside: avoid; }

dl {
  display: grid;
  grid-template-columns: 6rem minmax(0, 1fr);
  gap: 0.1rem 0.6rem;
  align-items: baseline;
}

dt { font-size: 0.75rem; }
dd { margin: 0; }
.settled dl { grid-template-columns: 1fr 1fr; }
.typed { color: #17346b; font: 0.88rem/1.4 var(--font-typed); }
strong.typed { font-size: 1rem; font-weight: bold; }

.own-rule { margin-top: 0.4rem; font-size: 0.8rem; }
.consent { max-width: none; margin-top: 0.3rem; font-size: 0.8rem; }

.signature {
  display: grid;
  grid-template-columns: 3fr 1fr;
  gap: 1rem;
  max-width: none;
  margin-top: 1.9rem;
  font-size: 0.7rem;
}

.signature span { border-top: 1px solid; }
