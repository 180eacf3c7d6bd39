canvas { width: 100%; max-width: 290px; height: auto; margin-inline: auto; }

.gauges { display: grid; grid-template-columns: repeat(3, auto); gap: 8px 12px; margin: 0; }
dt { font-size: 0.78rem; color: var(--muted-foreground); }
dd { margin: 0; font-weight: 600; font-variant-numeric: tabular-nums; }
