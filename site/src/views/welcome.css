.welcome {
  display: grid;
  grid-template-columns: repeat(auto-fit, minmax(min(24rem, 100%), 1fr));
  gap: 2rem;
  align-items: center;
  padding: clamp(1.25rem, 3vw, 2.25rem);
  border-radius: 12px;
  background: #1b3768;
  color: #fff;
}

.pitch { display: grid; gap: 1rem; justify-items: start; }
h2 { font-size: clamp(1.6rem, 3vw, 2.2rem); line-height: 1.15; }
p { max-width: 32rem; color: #dbe4f5; font-size: 1rem; }
button { border: 0; background: var(--label-yellow); color: var(--ink); font-weight: 600; }

.fan {
  position: relative;
  justify-self: center;
  width: 32em;
  height: 17em;
  font-size: clamp(8px, 2.35vw, 14px);
}

.fan > div { position: absolute; width: 15.5em; }
.fan > :nth-child(1) { inset: 0.6em auto auto 0; rotate: -5deg; }
.fan > :nth-child(2) { inset: 0 0 auto auto; rotate: 4deg; }
.fan > :nth-child(3) { inset: auto auto 0 6.5em; rotate: -1deg; }

@media (55rem < width < 66rem) {
  .fan { font-size: 12px; }
}
