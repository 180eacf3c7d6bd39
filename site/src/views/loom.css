/* Quick taps are more mends, and not a zoom. */
.loom { touch-action: manipulation; }

.desk { container-type: inline-size; }
.hint { margin: 0; font-size: 0.82rem; color: var(--muted-foreground); }

.tools, .sizes, .yarns, .stepper { display: flex; align-items: center; }
.tools { flex-wrap: wrap; gap: 8px; justify-content: space-between; }
.stepper { font-size: 0.85rem; font-variant-numeric: tabular-nums; }
.count { display: inline-block; width: 2ch; text-align: end; }
.yarns, .sizes { gap: 7px; }

.yarn { width: 24px; height: 24px; min-height: 0; padding: 0; border-radius: 12px; background: var(--dye); }
.yarn[aria-pressed=true] { box-shadow: 0 0 0 2px var(--card), 0 0 0 4px var(--foreground); }
.yarn.magic { display: flex; gap: 3px; align-items: center; width: auto; padding-inline: 8px; color: #2a1c05; font-size: 0.78rem; font-weight: 700; }

.key, .key span { display: flex; flex-wrap: wrap; gap: 2px 5px; align-items: center; color: var(--foreground); }
.key { column-gap: 14px; }
.key b { padding-inline: 3px; border-radius: 4px; background: var(--alarm); color: #2b0710; font-size: 0.68rem; }
.key i { width: 9px; height: 9px; border-radius: 50%; background: var(--alarm); }
.key .line { width: 20px; height: 4px; border-radius: 0; background: white; }
.key .dashed { background: repeating-linear-gradient(90deg, var(--underside) 0 8px, transparent 8px 12px); }
.key .ring { width: 20px; border: 2px solid var(--followed); border-radius: 5px; background: none; }
.following button { font-size: inherit; }

/* In high contrast the yarns and the key keep the colors that they have on the draft, and its ground. */
@media (forced-colors: active) {
  .yarn, .key b, .key i { forced-color-adjust: none; }
  .yarn[aria-pressed=true] { box-shadow: 0 0 0 2px Canvas, 0 0 0 4px CanvasText; }
  .key i { margin: 3px; box-shadow: 0 0 0 3px var(--card); }
  .key .dashed, .key .ring { background-color: var(--card); }
}
