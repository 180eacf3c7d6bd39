.result { display: grid; gap: 7px; justify-items: start; padding: 14px 18px; background: rgb(21 17 41 / 0.9); backdrop-filter: blur(12px); animation: appear 0.4s; }

h2 { margin: 0; font-family: var(--font-heading); font-size: 1.5rem; line-height: 1.1; color: var(--alarm); }
.home h2 { color: var(--gold); }

p { margin: 0; font-size: 0.9rem; line-height: 1.3; }
.advice { color: var(--muted-foreground); }
.advice strong { color: var(--foreground); }

ul { display: flex; flex-wrap: wrap; gap: 2px 14px; margin: 0; padding: 0; list-style: none; }
li { display: flex; gap: 4px; align-items: center; margin: 0; font-size: 0.82rem; color: var(--muted-foreground); }
li.won { color: var(--gold); }
li.won :global(svg) { fill: currentcolor; }

@keyframes appear { from { opacity: 0; } }

/* Where there's room, the card lies over the sky, clear of the carpet. */
@media (min-width: 900px) {
  .result { position: absolute; inset: 14px 14px auto auto; width: 28rem; border-radius: 12px; }
}
