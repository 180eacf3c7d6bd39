.controls { display: flex; flex-wrap: wrap; gap: 8px 12px; align-items: center; padding: 8px 12px; }
.primary { min-width: 10.5rem; font-weight: 700; }
input { flex: 1 1 3rem; width: 3rem; }
p { flex: 1 1 16rem; margin: 0; font-size: 0.92rem; }
