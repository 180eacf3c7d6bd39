.controls { display: flex; flex-wrap: wrap; gap: 8px 12px; align-items: center; padding: 8px 12px; }
.primary { min-width: 10.5rem; font-weight: 700; }

.replay { display: flex; gap: 12px; align-items: center; }
input { flex: 1 1 3rem; width: 3rem; min-width: 0; }

.messages { display: grid; flex: 1 1 16rem; align-items: center; }
.messages > * { grid-area: 1 / 1; }
.unseen { visibility: hidden; }
p { margin: 0; font-size: 0.92rem; }

.flown { display: grid; grid-template-columns: auto minmax(0, 1fr); }
.replay { grid-area: 1 / 2; }

/* The card lies over the sky here, and the replay takes the briefing's place. */
@media (min-width: 900px) {
  .flown .messages { grid-area: 1 / 2; }
  .replay { z-index: 1; }
  .replay ~ .messages .briefing { visibility: hidden; }
}

@media not (min-width: 900px) {
  .flown .messages { grid-area: 2 / span 2; margin: 0 -12px -8px; background: var(--background); }
  .flown p { padding: 14px 18px; text-align: center; }
}
