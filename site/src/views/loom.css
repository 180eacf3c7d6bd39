header { display: flex; gap: 4px; align-items: center; }
h2 { margin-inline-end: auto; }

.desk { container-type: inline-size; }
.hint { margin: 0; font-size: 0.82rem; color: var(--muted-foreground); }

.tools, .yarns, .stepper { display: flex; align-items: center; }
.tools { flex-wrap: wrap; gap: 8px; justify-content: space-between; }
.stepper { font-size: 0.85rem; font-variant-numeric: tabular-nums; }
.yarns { gap: 7px; }

.yarn { width: 24px; height: 24px; min-height: 0; padding: 0; border-radius: 12px; background: var(--dye); }
.yarn[aria-pressed=true] { box-shadow: 0 0 0 2px var(--card), 0 0 0 4px var(--foreground); }
.yarn.magic { display: flex; gap: 3px; align-items: center; width: auto; padding-inline: 8px; color: #2a1c05; font-size: 0.78rem; font-weight: 700; }
