.gauges { display: grid; gap: 14px; align-content: start; }

dl { display: grid; grid-template-columns: 1fr; gap: 8px; margin: 0; }
dt, h3 { font-size: 0.8rem; font-weight: 400; color: var(--muted-foreground); }
dd { margin: 0; font-weight: 700; font-variant-numeric: tabular-nums; }
.large { font-size: 2rem; line-height: 1.05; color: var(--gold); }

h3 { margin-bottom: 4px; padding-top: 10px; border-top: 1px solid var(--border); line-height: 1.25; }
#stretches { gap: 2px; }
#stretches div { display: flex; align-items: baseline; justify-content: space-between; }
#stretches dt { color: var(--foreground); }
