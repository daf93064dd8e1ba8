@import "stet/look";

@palette { color: #1f4788; gray: warm }

:root {
  --radius: 8px;
  --font-size: 15px;
  --font-heading: "Iowan Old Style", Georgia, "Liberation Serif", serif;
  --font-typed: "Courier Prime", "Liberation Mono", "Courier New", monospace;
  --desk: light-dark(#f5f0e6, #100f0e);

  /* These are inks and papers, which are the same in dark mode. */
  --ink: #22252b;
  --post-blue: #1f4788;
  --post-red: #b3312a;
  --label-yellow: #ffe27a;
  --airmail: repeating-linear-gradient(
    -45deg,
    var(--post-red) 0 0.9em,
    #fffdf7 0.9em 1.4em,
    var(--post-blue) 1.4em 2.3em,
    #fffdf7 2.3em 2.8em
  );
}

@media screen {
  html, body { background: var(--desk); }
}

h2 { font-family: var(--font-heading); font-size: 1.45rem; }
h3 { font-size: 1.05rem; }

/* Grids and their gaps do all the spacing. */
h2, h3, p, dl, ul, fieldset { margin: 0; }

/* A place has the same color wherever it's shown. */
.place-home { --place: #6b665c; }
.place-unsettled { --place: var(--post-red); }
.place-0 { --place: #2a5caa; }
.place-1 { --place: #1f7356; }
.place-2 { --place: #7447a3; }
.place-3 { --place: #9a5a0c; }
.place-4 { --place: #11707f; }
.place-5 { --place: #a03672; }

@media print {
  .screen-only { display: none !important; }
}
