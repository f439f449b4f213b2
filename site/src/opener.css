.opener { width: min(560px, 100vw - 16px); max-width: none; white-space: normal; }
p { margin: 4px 0 8px; color: var(--muted-foreground); }
pre { margin: 0; overflow-x: auto; font-size: 12px; }
ul { margin: 10px 0; padding-left: 18px; font-size: 13px; }

/* A file may be dropped far down the page. */
.problem { position: sticky; top: 0; z-index: 3; display: flex; align-items: center; gap: 8px; padding-block: 4px; }
.problem span { flex: 1; overflow-wrap: anywhere; }
