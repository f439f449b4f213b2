.frame { position: relative; height: 72px; background: linear-gradient(var(--border) 0 0) center / 100% 1px no-repeat; }
.trace { stroke-width: 1.8; }
.measured { stroke: var(--foreground); }
.command { stroke: var(--command-ink); }
figcaption .of-command { color: var(--command-ink); }
