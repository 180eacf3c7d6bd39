.paper {
  --side: min(28px, (100cqw - 44px) / (var(--warps) + 7));
  --wide: calc(var(--side) + 6px);
  display: grid;
  grid-template-columns: var(--wide) repeat(var(--warps), var(--side)) var(--wide) repeat(5, var(--side));
  grid-template-rows: var(--wide) repeat(6, 18px) var(--wide);
  grid-auto-rows: var(--side);
  place-content: start center;
  place-items: end;
  padding: 16px 0 0 18px;
}

.square {
  position: relative;
  display: grid;
  place-items: center;
  width: var(--side);
  height: var(--side);
  min-height: 0;
  padding: 0;
  border-radius: 0;
  font-size: 0.72rem;
  font-weight: 700;
  line-height: 1;
  cursor: pointer;
}

.square:hover, .square:focus-visible { z-index: 2; outline: 2px solid white; outline-offset: -1px; }

.spool { justify-self: start; border: 1px solid var(--card); border-radius: 50%; background: var(--dye); color: white; }
.spool.warp { align-self: start; }
.spool.two-digits { font-size: min(0.72rem, var(--side) * 0.57); letter-spacing: -0.04em; }
.spool.pale { color: #2a1c05; }

.tie, .raise { background: var(--well); box-shadow: inset 0 0 0 0.5px var(--border); }
.tie { height: 18px; }
.tie[aria-pressed=true]::before, .raise[aria-pressed=true]::before { content: ""; }
.tie::before { width: 14px; height: 14px; border: 4px solid var(--sheen); border-radius: 50%; box-sizing: border-box; }
.raise::before { width: calc(var(--side) * 0.55); aspect-ratio: 8 / 7; background: var(--foreground); clip-path: polygon(50% 0, 100% 100%, 0 100%); }

/* A crossing is striped along whichever thread is on top. */
.crossing {
  --across: 180deg;
  background: linear-gradient(var(--across), #1a0f22 8%, var(--dye) 8% 22%, var(--sheen) 22% 34%, var(--dye) 34% 92%, #1a0f22 92%);
}

.crossing[aria-pressed=true] { --across: 90deg; }

.caption { grid-row: 1; place-self: center; font-size: 0.78rem; color: var(--muted-foreground); }

.cord {
  position: relative;
  place-self: stretch;
  margin: 9px calc(var(--side) / 2) -6px 0;
  border: solid #574d86;
  border-width: 1px 1px 0 0;
}

.cord b {
  position: absolute;
  z-index: 1;
  inset: -9px -9px auto auto;
  width: 17px;
  border-radius: 50%;
  background: var(--accent);
  font-size: 0.72rem;
  line-height: 17px;
  text-align: center;
}

.spool.lost { border: 2px solid var(--alarm); }

/* A mark shares its spool's cell, and is moved out beside it. */
.toll { display: grid; place-items: center; min-width: 0; min-height: 0; padding: 0; border-radius: 4px; line-height: 1; cursor: pointer; }
.toll.warp { align-self: start; align-items: end; width: var(--side); height: 20px; padding-bottom: 1px; translate: 0 -100%; }
.toll.weft { justify-self: start; justify-items: end; width: 28px; height: var(--side); padding-right: 1px; translate: -100% 0; }
.toll small { padding: 0.18em 0.25em; border-radius: 4px; background: var(--alarm); color: #2b0710; font-size: min(0.68rem, var(--side) * 0.58); font-weight: 700; line-height: 1; }
.toll:hover small { outline: 2px solid white; }

/* Each crossing draws its part of a stretch. The dashes lie over the solid line, so both can show. */
.stretch { position: absolute; border: solid #1a0f22; }
.along-warp { --along: 180deg; inset: 0 calc(50% - 3px); border-width: 0 1px; }
.along-weft { --along: 90deg; inset: calc(50% - 3px) 0; border-width: 1px 0; }
.stretch.top { background: white; }
.stretch.underside { background: repeating-linear-gradient(var(--along), var(--underside) 0 30%, var(--between, #1a0f22) 30% 50%); }
.top.along-warp ~ .along-warp, .top.along-weft ~ .along-weft { --between: white; }

.opened::after { content: ""; position: relative; width: 9px; height: 9px; border-radius: 50%; background: var(--alarm); box-shadow: 0 0 0 2px #1a0f22; }

.followed { z-index: 1; place-self: stretch; border-radius: 6px; box-shadow: 0 0 0 2px var(--followed), 0 0 0 3px #1a0f22, 0 0 10px 2px var(--followed); pointer-events: none; }
.followed.across { align-self: end; height: var(--side); }

/* While the loom works, these show the row that it's on and the frames that it has raised. */
.shuttle { z-index: 1; grid-column: 1 / -1; place-self: end stretch; height: var(--side); border-radius: 4px; outline: 2px solid var(--gold); pointer-events: none; }
.cord.raised b { translate: 0 -4px; background: var(--gold); color: #2a1c05; }

/* The draft is a picture, whose colors are its meaning. In high contrast it keeps them, on its own ground. */
@media (forced-colors: active) {
  .paper { --border: #8d84b8; forced-color-adjust: none; padding-bottom: 8px; border-radius: var(--radius); background: var(--card); color: var(--foreground); }
  .cord { border-color: var(--border); }

  /* The look's borders for buttons would pass for stretches. */
  .tie, .raise, .crossing, .toll { border: 0; }
  .toll:focus-visible { outline-color: white; }
}
