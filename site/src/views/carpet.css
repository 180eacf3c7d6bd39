.table { display: grid; grid-template-columns: minmax(0, 260px) minmax(6.8rem, 1fr); gap: 14px; align-items: start; }
canvas { width: 100%; height: auto; }
