/* The main button has one cell beside it, for both the replay and the messages. */
.controls { display: grid; grid-template-columns: auto minmax(0, 1fr); gap: 8px 12px; align-items: center; padding: 8px 12px; }
.primary { min-width: 10.5rem; font-weight: 700; }

.replay { display: flex; grid-area: 1 / 2; z-index: 1; gap: 12px; align-items: center; }
input { flex: 1 1 3rem; width: 3rem; min-width: 0; }

.messages { grid-area: 1 / 2; }
p { margin: 0; font-size: 0.92rem; }

/* The card lies over the sky here, so it needs no room, and the replay takes the briefing's place. */
@media (min-width: 900px) {
  [role=status] :global(.unseen) { display: none; }
  .under-replay { visibility: hidden; }
}

/* Here the card needs the whole width, so the messages go below from the start of a flight. */
@media not (min-width: 900px) {
  .has-card { grid-area: 2 / span 2; margin: 0 -12px -8px; background: var(--background); }
  .has-card p { padding: 14px 18px; text-align: center; }
}

/* They also go below if the button, the gap and the padding would leave them under 16rem. */
@container (width < calc(10.5rem + 3 * 12px + 16rem)) {
  .messages { grid-area: 2 / span 2; }
}
