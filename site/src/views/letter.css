.letter {
  --paper: #fffdf7;
  --stamp: var(--post-blue);
  position: relative;
  display: grid;
  grid-template: 3em 1fr minmax(2.9em, auto) / minmax(0, 1fr);
  width: 100%;
  min-height: 8.4em;
  padding: 0.6em 0.8em;
  border-radius: 0.2em;
  background: var(--paper);
  box-shadow: 0 0 0 1px #0000001a, 0 0.15em 0.4em #0003;
  color: var(--ink);
  font-family: var(--font-typed);
  font-weight: normal;
  line-height: 1.25;
  text-align: start;
  white-space: normal;
  overflow-wrap: anywhere;
}

.kind-initials { --paper: #f2f5f9; --stamp: #46566b; }
.kind-title { --paper: #ffffff; --stamp: #2c6a4f; }
.kind-business { --paper: #ecd6ab; --stamp: #7a4a1d; }
.kind-joint { --paper: #fcebe6; --stamp: var(--post-red); }
.kind-family { --paper: #e7f1e1; --stamp: #2c6a4f; }
.kind-own { --paper: #f0ebfa; --stamp: #5d4494; }

.kind-former {
  --paper: #eaf3fc;
  background:
    linear-gradient(var(--paper) 0 0) center / calc(100% - 0.5em) calc(100% - 0.5em) no-repeat,
    var(--airmail);
}

.kind {
  max-width: 55%;
  color: #54504a;
  font: 600 0.66em/1.3 var(--font-sans);
  letter-spacing: 0.05em;
  text-transform: uppercase;
}

/* A dotted border in the paper's color gives the stamp its perforations. */
.stamp {
  position: absolute;
  inset: 0.45em 0.5em auto auto;
  display: grid;
  place-items: center;
  width: 2.3em;
  height: 2.7em;
  border: 0.2em dotted var(--paper);
  background: var(--stamp);
  color: #fff;
}

/* This is the postmark. */
.stamp::before {
  content: "";
  position: absolute;
  inset: 0.3em auto auto -1.55em;
  width: 2.1em;
  height: 2.1em;
  border: 3px double #22252b40;
  border-radius: 50%;
}

.addressee { align-self: end; padding-inline: 0.5em; font-weight: bold; }

.old-address,
.sticker {
  display: grid;
  align-content: start;
  margin-top: 0.15em;
  padding: 0.3em 0.62em;
  font-size: 0.8em;
}

.old-address { color: #54504a; }

.sticker {
  align-content: center;
  border-radius: 0.2em;
  background: var(--label-yellow);
  box-shadow: 0 1px 2px #0003;
  rotate: -1deg;
}

.query {
  position: absolute;
  inset: 1.75em auto auto 32%;
  padding: 0.05em 0.4em;
  border: 0.14em solid;
  border-radius: 0.25em;
  color: var(--post-red);
  font: bold 0.82em/1.25 var(--font-sans);
  letter-spacing: 0.08em;
  text-transform: uppercase;
  rotate: -8deg;
}

/* In a stack, the name is at the top, where it shows above the next envelope. */
.stacked {
  grid-template-rows: auto 5.6em;
  min-height: 0;
  padding-top: 0.45em;
  padding-bottom: 0.4em;
}

.stacked .kind, .stacked .stamp::before { display: none; }
.stacked .addressee { padding-inline: 0 2.1em; }

.stacked .old-address, .stacked .sticker {
  align-self: center;
  max-height: 5.6em;
  overflow: hidden;
}

.stacked .query { inset: auto 0.6em 0.6em auto; }
