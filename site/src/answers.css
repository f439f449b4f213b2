.answers { width: min(560px, 100vw - 16px); max-width: none; white-space: normal; }
p { margin: 4px 0 8px; color: var(--muted-foreground); }
ul { margin: 0; padding: 0; list-style: none; }
li { display: flex; align-items: center; gap: 12px; margin: 0; padding-block: 10px; border-top: 1px solid var(--border); }
li > div { display: grid; flex: 1; }
small { color: var(--muted-foreground); }
.traced { font-size: 12px; white-space: nowrap; }
