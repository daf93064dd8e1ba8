.day {
  display: flex;
  flex-wrap: wrap;
  gap: 0.75rem;
  align-items: center;
  justify-content: space-between;
}

.day input { width: auto; }

/* This is a sorter's wooden frame of pigeonholes. */
.frame {
  display: flex;
  flex-wrap: wrap;
  gap: 10px;
  padding: 10px;
  border-radius: 12px;
  background: linear-gradient(#b98d5c, #a2764a);
  box-shadow: 0 2px 8px #0003;
}

.hole {
  flex: 1 1 13rem;
  min-width: 0;
  padding: 0.8rem 0.9rem 1.1rem;
  border-radius: 5px;
  background: #3a2c20;
  box-shadow: inset 0 6px 16px #0008;
}

.hole header { position: relative; margin-bottom: 1rem; color: #fff; }
.hole p { padding: 1rem 0; color: #cdbca8; text-align: center; }

h3 {
  padding: 0.45rem 3.2rem 0.5rem 0.75rem;
  border-radius: 4px;
  background: var(--place);
  overflow-wrap: anywhere;
}

h3 small {
  display: block;
  color: inherit;
  font-size: 0.7rem;
  letter-spacing: 0.07em;
  text-transform: uppercase;
}

.count {
  position: absolute;
  inset: 0 0.75rem 0 auto;
  align-content: center;
  font-size: 1.5rem;
  font-weight: 600;
}

ul { max-width: 19rem; margin-inline: auto; padding: 0; font-size: 14px; list-style: none; }
li { position: relative; margin: 0; }
li:nth-child(3n) { rotate: 0.6deg; }
li:nth-child(3n + 1) { rotate: -0.5deg; }

/* Each envelope covers all of the one behind it but its name. */
li:not(:last-child) :global(.letter) { margin-bottom: -5.6em; }

li button {
  display: grid;
  grid-template-columns: minmax(0, 1fr);
  width: 100%;
  min-height: 0;
  padding: 0;
}

li button:is(:hover, :focus-visible) :global(.letter) { translate: 0 -0.3em; }
li :global(.letter) { pointer-events: none; transition: translate 0.15s; }

.own-line {
  display: flex;
  flex-flow: row wrap;
  gap: 0.6rem 1rem;
  align-items: center;
  max-width: none;
  padding: 1rem 1.25rem;
}

.own-line label { font-weight: 600; }
.own-line input { flex: 1 1 10rem; width: auto; }
.own-line .alert { flex-basis: 100%; max-width: none; }

@media (prefers-reduced-motion: no-preference) {
  li { animation: drop-in 0.3s ease-out; }
}

@keyframes drop-in {
  from { opacity: 0; translate: 0 -1.2em; }
}
