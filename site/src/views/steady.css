.pile { display: grid; align-items: center; }
.pile > :global(*) { grid-area: 1 / 1; }
.unseen { visibility: hidden; }
