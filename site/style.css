@import "stet/look";

@palette { color: #ffc53d }

:root {
  --font-heading: "Iowan Old Style", "Palatino Linotype", Palatino, Georgia, "Liberation Serif", serif;
  --font-size: 15px;
  --radius: 10px;
  --gold: #ffc53d;
  --alarm: #ff7d8c;
  --good: #74dfb8;
  --hazard: #ff9a3c;
  --underside: #45d6ff;
  --followed: #a6ff4d;
  --well: #120e24;
}

/* It's always dusk here, whatever the device prefers. */
:root:has(.dark) {
  --background: #151129;
  --foreground: #f3ecdf;
  --card: #201a3a;
  --popover: #2a2349;
  --muted: #2c254d;
  --muted-foreground: #b4abcf;
  --accent: #372f5e;
  --secondary: #40376c;
  --border: #39315e;
}

/* A scrollbar that came and went with the loom's height would move the page sideways. In one column,
   the page always has one. */
@media (min-width: 761px) {
  html { scrollbar-gutter: stable; }
}

main {
  display: grid;
  grid-template-columns: minmax(0, 1fr);
  gap: 12px;
  align-content: start;
  max-width: 1360px;
  margin-inline: auto;
  padding: 12px 20px 32px;
}

h1 { font-size: 1.7rem; line-height: 1.1; color: var(--gold); }
h2 { font-size: 1.2rem; }

.masthead { display: flex; flex-wrap: wrap; gap: 6px 10px; align-items: center; }
.masthead > * { margin: 0; }
.masthead h1 { margin-inline-end: 6px; }
.masthead [role=tablist] { margin-inline-start: auto; }

[role=tablist] { gap: 2px; min-width: 0; overflow-x: auto; border: 0; box-shadow: none; }
[role=tab] { display: grid; gap: 2px; justify-items: center; height: auto; margin: 0; padding: 6px 12px; border: 0; border-radius: var(--radius); line-height: 1.1; white-space: nowrap; }
[role=tab][aria-selected=true] { background: var(--muted); color: var(--foreground); box-shadow: none; }

.workshop { display: grid; grid-template-columns: minmax(0, 9fr) minmax(0, 8fr) minmax(0, 7fr); gap: 12px; margin: 0; padding: 0; }
.workshop > * { margin: 0; }
.workshop > .stage { grid-column: 1 / -1; }
.workshop > .card { display: flex; flex-direction: column; gap: 8px; padding: 10px 16px 14px; }
.card > header { display: flex; flex-wrap: wrap; gap: 0 4px; align-items: center; min-height: 30px; }
.card > header h2 { margin-inline-end: auto; }

dl.shortcuts { display: block; columns: 2 14rem; font-size: 0.88rem; }

@media (max-width: 1120px) {
  .workshop { grid-template-columns: repeat(2, minmax(0, 1fr)); }
  .workshop > .log { grid-column: 1 / -1; }
}

@media (max-width: 760px) {
  main { padding-inline: 8px; }
  h1 { flex: 1; font-size: 1.25rem; }
  .workshop { grid-template-columns: minmax(0, 1fr); }
  .workshop > .card { padding-inline: 10px; }
  .masthead [role=tablist] { flex: 1 0 100%; gap: 0; }
  [role=tab] { flex: 1; align-content: end; padding-inline: 4px; font-size: 0.8rem; white-space: normal; }
}
