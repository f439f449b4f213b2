.cards { display: grid; grid-template-columns: repeat(auto-fit, minmax(250px, 1fr)); gap: 10px; }

.wobble-card {
  display: grid;
  grid-template-columns: auto 1fr;
  align-items: center;
  justify-items: start;
  gap: 0 11px;
  padding: 7px 12px;
  border: 1px solid var(--border);
  border-radius: 10px;
  background: var(--card);
  line-height: 1.3;
  text-align: start;
  cursor: pointer;
}
.wobble-card:hover { border-color: var(--tint); }
.wobble-card[aria-pressed="true"] {
  border-color: var(--tint);
  background: color-mix(in srgb, var(--tint) 9%, var(--card));
  box-shadow: 0 0 0 1px var(--tint);
}

.no-wobble { grid-column: 1 / -1; margin: 0; padding: 10px 14px; }

.letter { grid-row: span 3; --letter-size: 36px; }
small { color: var(--muted-foreground); font-size: 12px; }
.wobble-card:has(.untimed) .letter { grid-row: span 4; }
.lead { color: var(--tint); font-size: 13px; font-weight: 600; overflow-wrap: anywhere; }

@media (max-width: 1179px) {
  .cards { grid-template-columns: 1fr 1fr; }
}

/* However many there are, they leave room for the trends. Part of a row shows that there's more. */
@media (min-width: 641px) {
  .many { flex: none; grid-auto-rows: max-content; max-height: min(180px, 24dvh); padding: 1px; overflow-y: auto; scrollbar-width: thin; }
}

@media (max-width: 640px) {
  .wobble-card { max-width: 85vw; }
  .cards:has(.wobble-card) { grid-template-columns: none; grid-auto-flow: column; grid-auto-columns: max-content; overflow-x: auto; padding: 1px; }
}
