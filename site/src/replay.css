.choices { display: flex; flex-wrap: wrap; gap: 5px; }
.replay { width: min(860px, 100vw - 16px); max-width: none; }

header { display: flex; align-items: start; justify-content: space-between; gap: 16px; margin-bottom: 12px; }
.replay h2 { font-size: 24px; }
p { margin: 2px 0 0; }

.pair { display: grid; grid-template-columns: 54px 1fr 1fr; gap: 12px; height: 25px; margin: 0; }
.pair b { align-self: center; font-family: var(--font-tag); font-size: 12px; }
.pair > div { position: relative; }
.heads { height: auto; padding-bottom: 4px; color: var(--muted-foreground); font-size: 12px; }
.changed { background: var(--selected); }
.trace { stroke-width: 1.1; }
