.guide { display: grid; gap: 10px; padding: 10px 14px 14px; }
.guide h2:not(:first-child) { margin-top: 8px; }
p { margin: 0; color: var(--muted-foreground); font-size: 13px; line-height: 1.35; }
strong { display: block; color: var(--foreground); }

.sign { display: grid; grid-template-columns: 84px 1fr; align-items: center; gap: 12px; }
.trace { stroke-width: 1.6; }
.measured { stroke: var(--foreground); }
.command { stroke: var(--command-ink); }

.keys { gap: 2px 8px; margin: 0; font-size: 12.5px; }
.keys :global(*) { min-height: 0; padding-block: 0; font-size: inherit; }
