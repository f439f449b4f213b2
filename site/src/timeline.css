.toolbar { display: flex; flex-wrap: wrap; align-items: center; gap: 6px 8px; padding: 8px 14px 4px; }
h2 { flex: 1; margin: 0; font-size: 16px; font-variant-numeric: tabular-nums; white-space: nowrap; }
.zoom > :global(*) { position: static; display: flex; flex-direction: row; }

.whole-week { margin-block: 2px 8px; border-block: 1px solid var(--border); background: var(--paper); }
.days { display: flex; margin: 3px 16px -4px; }
.days div { container-type: inline-size; }
.days span { display: block; padding-bottom: 3px; border-left: 1px solid var(--input); color: var(--muted-foreground); font-size: 10px; line-height: 1.1; text-align: center; white-space: nowrap; }
.days :last-child > span { border-right: 1px solid var(--input); }

/* A file may have only a sliver of its first or last day. */
@container (max-width: 28px) { .days span { overflow: hidden; color: transparent; } }

.caption { grid-row: span 2; align-self: center; margin: 0; padding-left: 14px; color: var(--muted-foreground); font-size: 11.5px; }
.overview { position: relative; height: 24px; margin-block: 2px; }
.miniature { position: absolute; inset: 2px 16px; border-radius: 4px; background: var(--card); }
.miniature > * { position: absolute; min-width: 2px; }
.window { inset-block: 0; border-radius: 4px; background: color-mix(in srgb, var(--foreground) 13%, transparent); }
.wobble { top: 2px; height: 5px; border-radius: 3px; background: var(--tint); }
.wobble.lower { top: 13px; }

.ends { position: absolute; inset: 0; }

@media (max-width: 640px) {
  .toolbar { padding-inline: 8px; }
  .caption { padding-left: 8px; line-height: 1; }
}
