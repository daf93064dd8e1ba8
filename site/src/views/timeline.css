.timeline {
  --names: min(10rem, 26%);
  position: relative;
  display: grid;
  grid-template-columns: var(--names) minmax(0, 1fr);
  row-gap: 4px;
  font-size: 0.85rem;
  line-height: 1.5rem;
}

.who, .bar, .at-home { overflow: hidden; text-overflow: ellipsis; white-space: nowrap; }
.who { padding-right: 0.6rem; font-weight: 600; }

.track {
  position: relative;
  height: 1.5rem;
  border-radius: 4px;
  background: light-dark(#ece7dc, #35322d);
}

.bar, .at-home { position: absolute; inset-block: 0; text-indent: 1rem; }
.bar { min-width: 2px; border-radius: 4px; background: var(--place); color: #fff; }
.at-home { max-width: 100%; color: var(--muted-foreground); }

.ends {
  display: flex;
  grid-column: 2;
  justify-content: space-between;
  color: var(--muted-foreground);
}

.scrubber { position: absolute; inset: -0.5rem 0 1.4rem var(--names); border-radius: 4px; }
.scrubber:has(:focus-visible) { outline: 2px solid var(--ring); outline-offset: 2px; }
input { width: 100%; height: 100%; margin: 0; appearance: none; opacity: 0; cursor: ew-resize; }
input::-webkit-slider-thumb { width: 2px; height: 6rem; appearance: none; }
input::-moz-range-thumb { width: 2px; height: 100%; }

.needle {
  position: absolute;
  inset-block: 0;
  width: 3px;
  background: var(--foreground);
  box-shadow: 0 0 0 1px var(--card);
  pointer-events: none;
  translate: -50%;
}

.needle::before {
  content: "";
  position: absolute;
  inset: -8px auto auto -6.5px;
  box-sizing: border-box;
  width: 16px;
  height: 16px;
  border: 3px solid var(--foreground);
  border-radius: 50%;
  background: var(--label-yellow);
}
