.slides { display: flex; flex: 1 0 100%; flex-wrap: wrap; gap: 4px; align-items: center; font-size: 0.85rem; }

/* Quick taps are more slides, and not a zoom. */
button { flex: auto; gap: 2px; padding-inline: 4px; font-size: inherit; touch-action: manipulation; }
