.legend { --gap: 0.4rem 1.25rem; font-size: 0.875rem }
.legend h2 { margin-inline-end: auto; font-size: 1.15rem }
.legend span { display: flex; align-items: center; gap: 0.4rem }
.legend i { width: 1rem; height: 1rem; border-radius: 2px }

/* The margins hold the axes' labels. */
.plot { position: relative; display: flex; height: 17rem; margin: 0.75rem 0.5rem 1.75rem 2.75rem; font-size: 0.75rem; color: var(--muted-foreground) }
.gridline { position: absolute; inset-inline: 0; border-top: 1px solid var(--border) }
.gridline span { position: absolute; right: calc(100% + 0.5rem); translate: 0 -50%; font-variant-numeric: tabular-nums }

.bar { position: relative; display: flex; flex: 1 1 0; flex-direction: column; align-items: center; justify-content: end; gap: 0; min-width: 0; font: inherit; color: inherit; cursor: pointer }
.bar > :is(.tight, .vague) { flex: none; width: 80%; max-width: 7rem }
.bar:hover { background: color-mix(in srgb, var(--foreground) 5%, transparent) }
.bar.chosen { background: color-mix(in srgb, var(--tight) 13%, transparent); box-shadow: 0 3px var(--foreground) }
.bar:has(:focus-visible) { outline: 2px solid var(--ring) }
.bar.first-ad::before { content: ""; position: absolute; inset: 0 auto 0 0; border-left: 1px dashed var(--muted-foreground) }

.edge { position: absolute; top: 100%; left: 0; padding-top: 0.5rem; translate: -50%; white-space: nowrap; pointer-events: none }
.edge::before { content: ""; position: absolute; top: 0; left: 50%; height: 0.4rem; border-left: 1px solid }

.zoom { display: grid; grid-template-columns: auto minmax(0, 1fr) 6.5rem; gap: 0.75rem; align-items: center; font-size: 0.875rem }
.zoom output { text-align: end }
