.stage { position: relative; container-type: inline-size; overflow: hidden; border: 1px solid var(--border); border-radius: 14px; background: var(--card); }
canvas { display: block; width: 100%; height: clamp(210px, min(24vw, 36vh), 340px); }
