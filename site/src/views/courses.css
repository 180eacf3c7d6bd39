.awards { font-size: 0.8rem; letter-spacing: 2px; color: #51487c; }
.won { color: var(--gold); }
