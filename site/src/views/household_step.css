.home {
  display: grid;
  grid-template-columns: repeat(auto-fit, minmax(min(14rem, 100%), 1fr));
  gap: 1rem 1.5rem;
  align-items: center;
}

.sides {
  display: grid;
  grid-template-columns: repeat(auto-fit, minmax(min(20rem, 100%), 1fr));
  gap: 2rem;
  align-items: start;
}

.sides section { --gap: 0.8rem; outline: none; }
.sides h2 { display: flex; gap: 0.5rem; align-items: center; }

.person { display: grid; gap: 0.6rem; padding: 1rem 1.1rem; overflow-wrap: anywhere; }
.person header { display: flex; gap: 0.6rem; align-items: center; }
.tools { display: flex; flex: none; margin-inline-start: auto; }

dl { display: grid; grid-template-columns: 5.5rem 1fr; gap: 0.15rem 0.5rem; align-items: baseline; }
dl:empty { display: none; }
dt { color: var(--muted-foreground); font-weight: normal; }
dd { margin: 0; }

.move {
  display: grid;
  padding: 0.45rem 0.75rem;
  border-radius: 4px;
  background: var(--label-yellow);
  color: var(--ink);
  font: 0.85rem/1.45 var(--font-typed);
}

.add {
  width: 100%;
  min-height: 3rem;
  border: 1.5px dashed var(--input);
  background: none;
  box-shadow: none;
  color: var(--primary-text);
  font-weight: 600;
}

.add:hover { background: var(--card); }
