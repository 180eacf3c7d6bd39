.slides { display: flex; flex: 1 0 100%; flex-wrap: wrap; gap: 4px; align-items: center; font-size: 0.85rem; }
button { flex: auto; gap: 2px; padding-inline: 4px; font-size: inherit; }
