.map { flex: none; padding: 8px 12px 6px; }
header { display: flex; align-items: center; gap: 10px; padding-left: 2px; }
.when { flex: 1; color: var(--muted-foreground); font-size: 12px; font-variant-numeric: tabular-nums; }
.map > svg { display: block; width: 100%; max-width: 420px; height: auto; margin-inline: auto; }

.area { fill: var(--muted-foreground); font-size: 8.5px; letter-spacing: 0.06em; text-transform: uppercase; }
.pipe { fill: none; stroke: var(--input); }
marker path { fill: var(--input); }

.node { cursor: pointer; }
.node rect { fill: var(--card); stroke: var(--input); }
.node text { fill: var(--muted-foreground); font: 600 9.5px var(--font-tag); text-anchor: middle; }
.node.lit rect { fill: color-mix(in srgb, var(--tint) 14%, var(--card)); stroke: var(--tint); }
.node.lit text { fill: var(--foreground); }
.node.source rect { fill: var(--tint); }
.node.source text { fill: var(--card); }
.node:is(.selected, :hover) rect { stroke: var(--foreground); stroke-width: 2; }
