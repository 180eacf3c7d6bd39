header button { padding-inline: 7px; }

.table { display: grid; grid-template-columns: minmax(0, 260px) minmax(6.8rem, 1fr); gap: 8px 14px; align-items: start; outline: 0; scroll-margin: 8px; }
canvas { display: block; width: 100%; height: auto; cursor: pointer; touch-action: manipulation; }

.sides { display: grid; grid-template-columns: 1fr auto 1fr; margin: 0; font-size: 0.78rem; color: var(--muted-foreground); white-space: nowrap; }
.sides strong { color: var(--foreground); }
.sides :last-child { text-align: end; }

.inspection { display: flex; grid-column: 1 / -1; gap: 10px; align-items: center; padding: 7px 10px; border-radius: var(--radius); background: var(--muted); }
.inspection p { flex: 1; margin: 0; font-size: 0.85rem; line-height: 1.3; text-wrap: balance; }
.inspection strong { display: block; color: var(--hazard); }
