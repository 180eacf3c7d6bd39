.table { display: grid; grid-template-columns: minmax(0, 260px) minmax(6.8rem, 1fr); gap: 14px; align-items: start; }
canvas { display: block; width: 100%; height: auto; }

.sides { display: grid; grid-template-columns: 1fr auto 1fr; margin: 0; padding-inline: 4%; font-size: 0.78rem; color: var(--muted-foreground); white-space: nowrap; }
.sides strong { color: var(--foreground); }
.sides :last-child { text-align: end; }
