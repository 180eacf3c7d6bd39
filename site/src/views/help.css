.help { width: min(40rem, 100vw - 2rem); max-width: none; }
h2 { font-family: var(--font-heading); font-size: 1.5rem; color: var(--gold); outline: 0; }
p { color: var(--foreground); }
strong { color: var(--gold); }

figure { display: flex; flex-wrap: wrap; gap: 4px 14px; align-items: center; }
figcaption { margin: 0; }
figure div { display: flex; forced-color-adjust: none; }

span {
  --magic: linear-gradient(transparent 30%, var(--gold) 30% 70%, transparent 70%);
  --wool: linear-gradient(90deg, transparent 18%, #5162bd 18% 82%, transparent 82%);
  width: 20px;
  height: 32px;
  background: var(--magic), var(--wool);
}

span.under { background: var(--wool), var(--magic); }
