.awards { font-size: 0.8rem; letter-spacing: 2px; color: #8d84b8; }
.won { color: var(--gold); }
