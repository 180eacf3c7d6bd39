.follower { padding-top: 10px; border-top: 1px solid var(--border); outline: 0; scroll-margin: 14px; }

.picker { display: flex; gap: 8px; align-items: center; margin-bottom: 6px; }
label { margin: 0; font-size: 0.85rem; white-space: nowrap; }
select { flex: 1; width: 0; }

h3 { margin: 0; font-family: inherit; font-size: 0.92rem; color: var(--followed); }
p { margin: 3px 0 0; font-size: 0.85rem; line-height: 1.3; }
#account p { color: var(--foreground); }
#account .freed { color: var(--alarm); }
