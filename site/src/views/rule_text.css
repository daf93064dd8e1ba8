p { max-width: none; }

.rule { padding-inline-start: 0.6rem; border-inline-start: 4px solid; break-inside: avoid; }
.rule small { color: inherit; font-size: 0.75rem; }
.names strong { font: bold 1.05rem/1.3 var(--font-typed); }

.rule-key { display: grid; gap: 0.25rem; font-size: 0.78rem; line-height: 1.35; }
.rule-key b { display: inline-block; }
