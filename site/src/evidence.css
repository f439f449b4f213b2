.case { display: grid; gap: 12px; padding: 10px 14px 14px; }
header { display: grid; gap: 2px; }
h2 { color: var(--tint, inherit); overflow-wrap: anywhere; }
p { margin: 0; font-size: 13px; line-height: 1.35; }
.dates { color: var(--muted-foreground); font-size: 12px; }

.case :global(h3) { margin: 0 0 5px; font-family: var(--font-sans); font-size: 12.5px; font-weight: 700; }
.case :global(figure) { margin: 0; }
.case :global(figcaption) { margin-top: 3px; color: var(--muted-foreground); font-size: 12px; line-height: 1.35; }
.case :global(figcaption b:not([class*="of-"])) { color: var(--foreground); }

.clues { margin: 0; padding: 0; font-size: 12px; line-height: 1.45; list-style: none; }
.clues li { display: flex; justify-content: space-between; margin: 0; }
.clues span { color: var(--muted-foreground); }

.visit { justify-content: start; }
.visit + .visit { margin-top: -6px; }
