small { color: inherit; }

header small {
  font-size: 0.7rem;
  font-weight: 600;
  letter-spacing: 0.12em;
  text-transform: uppercase;
}

h2 { font-size: 1.7rem; }
p { max-width: none; }

.caution {
  padding: 0.45rem 0.7rem;
  border: 2px solid;
  color: #96231d;
  font-size: 1rem;
  font-weight: bold;
}

section {
  display: grid;
  gap: 0.5rem;
  margin: 0;
  padding: 0.6rem 0 0;
  border-top: 2px solid;
  break-inside: avoid;
}

h3 { font-size: 0.85rem; font-weight: bold; letter-spacing: 0.1em; text-transform: uppercase; }

ul { padding: 0; columns: 11.5rem; font: 0.88rem/1.45 var(--font-typed); list-style: none; }

/* A name that wraps is indented, so that its second line isn't read as another name. */
li { margin: 0; padding-inline-start: 1.5em; text-indent: -1.5em; break-inside: avoid; }

.staying { columns: auto; font-weight: bold; }
.staying .business { margin-inline-start: 1.5em; font-weight: normal; }
.staying small { font-weight: normal; }

.route {
  display: grid;
  padding: 0.4rem 0.7rem;
  border: 1px solid;
  background: var(--label-yellow);
  font-family: var(--font-typed);
}

.route strong::before { content: "→ "; }
