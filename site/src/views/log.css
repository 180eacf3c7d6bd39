small { color: var(--muted-foreground); }

ol { display: grid; gap: 7px; margin: 0; padding: 0; list-style: none; }
li { display: grid; grid-template-columns: 1.1rem 28px 1fr; gap: 6px; margin: 0; color: var(--foreground); }
li > div { align-self: center; padding-inline-start: 2px; }

.stop-number { font-size: 0.85rem; font-weight: 700; line-height: 28px; text-align: center; }

.watch { display: grid; place-items: center; width: 28px; height: 28px; min-height: 0; padding: 0; border-radius: 50%; background: var(--muted); color: var(--tone, var(--muted-foreground)); }
.watch:disabled { opacity: 1; cursor: default; }
.watch:enabled:hover { background: var(--tone, var(--foreground)); color: var(--well); }

.inspect { margin-top: 4px; }
.inspect[aria-pressed=true] { border-color: var(--hazard); background: var(--hazard); color: var(--well); }

p { margin: 0; font-size: 0.85rem; line-height: 1.3; }
.demand { color: var(--muted-foreground); }
.demand strong { color: var(--foreground); }
.note { color: var(--tone); }

.success { --tone: var(--good); }
.warning { --tone: #ffcf8a; }
.danger { --tone: var(--alarm); }
